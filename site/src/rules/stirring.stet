// Which memories a night stirs, and in what order. The code is short, and most of this file is the
// proof of that order, by which the morning settles a tie.
part of night

// A prop stirs its memory by being cast in a role, and playing it convincingly.
pub spec fn stirs(prop: Prop, roles: [Role], onstage: [Prop], sleeper: Sleeper) -> Bool {
  any at, player in cast(roles, onstage, sleeper) {
    player == prop and roles[at].score(prop, sleeper) >= convincing_score
  }
}

pub spec fn Night.has_stirred(self, prop: Prop) -> Bool {
  any index, scene in @scenes { stirs(prop, @dream(index).roles, scene, @sleeper) }
}

// The props whose memories one dream stirs, in the order of their roles.
pub fn stirred_by(roles: [Role], onstage: [Prop], sleeper: Sleeper) -> List<Prop> {
  claim every prop: Prop { result.has(prop) == stirs(prop, roles, onstage, sleeper) }
  claim every older: Prop {
    every newer: Prop {
      if lists_in_order(older, newer, result) {
        stirs_in_order(older, newer, roles, onstage, sleeper)
      }
    }
  }

  var stirred = List<Prop>()
  players = cast(roles, onstage, sleeper)
  for at, player in players {
    invariant every prop: Prop {
      stirred.has(prop) == any done in 0..at { stirs_at(prop, done, roles, players, sleeper) }
    }

    invariant every older: Prop {
      every done in 0..at {
        if stirs_at(players[done], done, roles, players, sleeper)
            and lists_in_order(older, players[done], stirred) {
          any earlier in 0..done { stirs_at(older, earlier, roles, players, sleeper) }
        }
      }
    }

    if roles[at].audition(player, sleeper).is_convincing() { stirred.push(player) }
  }

  stirred
}

// The props whose memories have been stirred so far, in the order in which they first were.
pub fn Night.stirred(self) -> List<Prop> {
  claim every prop: Prop { result.has(prop) == @has_stirred(prop) }
  claim result.all_distinct(prop => prop)

  // The morning settles a tie by this order.
  claim every older: Prop {
    every newer: Prop {
      if lists_in_order(older, newer, result) {
        every index, scene in @scenes {
          stirs_in_order(older, newer, @dream(index).roles, scene, @sleeper)
            or any past in 0..index { stirs(older, @dream(past).roles, @scenes[past], @sleeper) }
        }
      }
    }
  }

  var stirred = List<Prop>()
  for index, scene in @scenes {
    invariant every prop: Prop {
      stirred.has(prop)
        == any past in 0..index { stirs(prop, @dream(past).roles, @scenes[past], @sleeper) }
    }

    invariant every older: Prop {
      every newer: Prop {
        if lists_in_order(older, newer, stirred) {
          every done in 0..index {
            stirs_in_order(older, newer, @dream(done).roles, @scenes[done], @sleeper)
              or any past in 0..done { stirs(older, @dream(past).roles, @scenes[past], @sleeper) }
          }
        }
      }
    }

    add_new(edit stirred, stirred_by(@dream(index).roles, scene, @sleeper))
  }

  stirred
}

// This is a function of its own so that the proof of the order can take one dream at a time.
fn add_new(edit list: List<Prop>, more: [Prop]) {
  claim every prop: Prop { list.has(prop) == ((old list).has(prop) or more.has(prop)) }
  claim if (old list).all_distinct(prop => prop) { list.all_distinct(prop => prop) }
  claim every older: Prop {
    every newer: Prop {
      if lists_in_order(older, newer, list) {
        lists_in_order(older, newer, old list)
          and ((old list).has(older) or lists_in_order(older, newer, more))
      }
    }
  }

  for at, prop in more {
    invariant every other: Prop {
      list.has(other) == ((old list).has(other) or more[..at].has(other))
    }

    invariant list.size >= old list.size and list[..old list.size] == old list
    invariant every older: Prop {
      every done in 0..at {
        if lists_in_order(older, more[done], list) {
          (old list).has(older) or more[..done].has(older)
        }
      }
    }

    if not list.has(prop) { list.push(prop) }
  }
}

// The rest only puts that order into words for the claims. This one is whether the role at `at`
// stirs the prop's memory.
pub spec fn stirs_at(
  prop: Prop,
  at: Int,
  roles: [Role],
  players: [Prop],
  sleeper: Sleeper,
) -> Bool {
  require 0 <= at < players.size <= roles.size

  players[at] == prop and roles[at].score(prop, sleeper) >= convincing_score
}

// Whether, if this dream stirs `newer`, it has already stirred `older` in an earlier role.
pub spec fn stirs_in_order(
  older: Prop,
  newer: Prop,
  roles: [Role],
  onstage: [Prop],
  sleeper: Sleeper,
) -> Bool {
  players = cast(roles, onstage, sleeper)
  every at in 0..players.size {
    if stirs_at(newer, at, roles, players, sleeper) {
      any earlier in 0..at { stirs_at(older, earlier, roles, players, sleeper) }
    }
  }
}

// Whether, if the list has `newer`, it has `older` somewhere before.
pub spec fn lists_in_order(older: Prop, newer: Prop, list: [Prop]) -> Bool {
  every at in 0..list.size {
    if list[at] == newer {
      any earlier in 0..at { list[earlier] == older }
    }
  }
}
