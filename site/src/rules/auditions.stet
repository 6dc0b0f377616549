// Why one role went the way that it did, prop by prop.
import ../story/sleepers { Sleeper }
import ./night { Night }
import ./props { Prop }
import ./roles { Match, Role }
import ./script { marks }

pub type Verdict = chosen | taken(by_role: Text) | lost_tie | outscored | in_wings

pub data Audition { prop: Prop, points: Match, verdict: Verdict }

// What each verdict tells the player about a prop, and the role at `position`.
pub spec fn is_true(
  verdict: Verdict,
  prop: Prop,
  position: Int,
  roles: [Role],
  players: [Prop],
  sleeper: Sleeper,
) -> Bool {
  require 0 <= position < roles.size and players.size <= roles.size

  role = roles[position]
  was_free = any later in position + 1..players.size { players[later] == prop }
  match verdict {
    :chosen => players.get(position) == prop
    :taken(title) => any earlier in 0..position {
      players.get(earlier) == prop and roles[earlier].title == title
    }
    :lost_tie => was_free
      and role.score(prop, sleeper) == role.score(players[position], sleeper)
      and prop.name > players[position].name
    :outscored => was_free and role.score(prop, sleeper) < role.score(players[position], sleeper)
    :in_wings => not players.has(prop)
  }
}

// Every prop's audition for a role. Those that are onstage come first, and then the best matches.
pub fn auditions(night: Night, dream_index: Int, position: Int) -> List<Audition> {
  spec roles = night.dream(dream_index).roles
  spec players = night.players(dream_index)
  spec onstage = night.onstage_for(dream_index)

  // Every prop is listed once.
  claim result.size == Prop.all.size
  claim every prop: Prop {
    any line in result { line.prop == prop }
  }

  // The points are those that the casting went by, in this sleeper's head.
  claim every line in result {
    line.points == roles[position].audition(line.prop, night.sleeper)
  }

  claim every line in result {
    is_true(line.verdict, line.prop, position, roles, players, night.sleeper)
  }

  // The sheet never shows a free prop with more points than the one that got the part.
  claim every winner in result {
    every loser in result {
      if winner.verdict == :chosen and loser.verdict is :lost_tie | :outscored {
        loser.points.total() <= winner.points.total()
      }
    }
  }

  // Nor does it say that a prop is in the wings when it's onstage, or the reverse.
  claim every line in result { (line.verdict == :in_wings) == not onstage.has(line.prop) }

  role = night.dream(dream_index).roles[position]
  Prop.all
    .map(prop => Audition {
      prop,
      points: role.audition(prop, night.sleeper),
      verdict: verdict_on(prop, night, dream_index, position),
    })
    .sorted_by(audition => (audition.verdict == :in_wings, -audition.points.total()))
}

fn verdict_on(prop: Prop, night: Night, dream_index: Int, position: Int) -> Verdict {
  spec roles = night.dream(dream_index).roles
  require 0 <= position < marks
  claim is_true(result, prop, position, roles, night.players(dream_index), night.sleeper)

  dream = night.dream(dream_index)
  players = night.players(dream_index)
  own_position = players.find(prop) else return :in_wings
  if own_position == position { return :chosen }
  if own_position < position { return :taken(dream.roles[own_position].title) }

  role = dream.roles[position]
  is_tie = role.score(prop, night.sleeper) == role.score(players[position], night.sleeper)
  if is_tie { :lost_tie } else { :outscored }
}
