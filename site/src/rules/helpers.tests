import ../story/sleepers { Sleeper }
import ../story/stagings { Staging, StagingNumber }
import ./night { Night }
import ./props { Prop }

// Plays a dream after each list of hauls.
pub fn play(sleeper: Sleeper, changes: List<List<Prop>>, staging: StagingNumber = 1) -> Night {
  var night = Night(Staging(sleeper, staging))
  for hauls in changes {
    for prop in hauls { night.haul(prop) }
    night.raise_curtain()
    night.lower_curtain()
  }

  night
}
