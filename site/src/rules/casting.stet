// How a dream hands out its roles to whatever it finds onstage.
import ../story/sleepers { Sleeper }
import ./props { Prop }
import ./roles { Role }

// Whether a role would take `prop` over `rival`. A tie goes in alphabetical order.
fn prefers(role: Role, prop: Prop, rival: Prop, sleeper: Sleeper) -> Bool {
  (score, rival_score) = (role.score(prop, sleeper), role.score(rival, sleeper))
  score > rival_score or (score == rival_score and Int(prop) < Int(rival))
}

fn best_free(role: Role, onstage: [Prop], taken: [Prop], sleeper: Sleeper) -> Prop? {
  claim if result is some(chosen) { onstage.has(chosen) and not taken.has(chosen) }
  claim every rival in onstage {
    taken.has(rival) or (result is some(chosen) and not prefers(role, rival, chosen, sleeper))
  }

  var best: Prop? = none
  for prop in onstage {
    if taken.has(prop) { continue }
    if best is some(leader) and not prefers(role, prop, leader, sleeper) { continue }
    best = prop
  }

  best
}

// Returns the prop that plays each role. The roles choose in order, so if there are too few props,
// the list is short and the last roles go unplayed.
pub fn cast(roles: [Role], onstage: [Prop], sleeper: Sleeper) -> List<Prop> {
  claim result.size <= roles.size
  claim every player in result { onstage.has(player) }

  // No prop plays two roles.
  claim every later in 0..result.size {
    every earlier in 0..later { result[earlier] != result[later] }
  }

  // Each role goes to the best match among the props that no earlier role took.
  claim every at in 0..result.size {
    every rival in onstage {
      result[..at].has(rival)
        or roles[at].score(rival, sleeper) <= roles[at].score(result[at], sleeper)
    }
  }

  // Of the free props that tie for a role, the first in the alphabet gets it.
  claim every at in 0..result.size {
    every rival in onstage {
      if roles[at].score(rival, sleeper) == roles[at].score(result[at], sleeper) {
        result[..at].has(rival) or result[at].name <= rival.name
      }
    }
  }

  // A role never goes unplayed while a prop stands idle.
  claim result.size == roles.size or every prop in onstage { result.has(prop) }

  // Whatever is onstage gets a part, as long as there are enough to go round.
  claim if onstage.size <= roles.size {
    every prop in onstage { result.has(prop) }
  }

  var players = List<Prop>()
  for role in roles {
    players.push(best_free(role, onstage, players, sleeper) else break)
  }

  proof pigeonhole(players, prop => prop, onstage)
  players
}
