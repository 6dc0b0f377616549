import ../story/sleepers { Sleeper }
import ./night { Night }
import ./props { Prop }

// Plays a dream after each list of hauls.
pub fn play(sleeper: Sleeper, changes: List<List<Prop>>) -> Night {
  var night = Night(sleeper)
  for hauls in changes {
    for prop in hauls { night.haul(prop) }
    night.raise_curtain()
    night.lower_curtain()
  }

  night
}
