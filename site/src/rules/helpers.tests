import ../story/sleepers { Sleeper }
import ../story/stagings { Staging, StagingNumber }
import ./night { Night }
import ./props { Prop }

// Plays a dream after each list of hauls.
pub fn play(sleeper: Sleeper, changes: List<List<Prop>>, staging: StagingNumber = 1) -> Night {
  var night = Night(Staging(sleeper, staging))
  for hauls in changes {
    for prop in hauls { night.haul(prop) }
    night.raise_curtain()
    night.lower_curtain()
  }

  night
}

pub fn play_scene(edit night: Night, scene: [Prop]) {
  for prop in night.stage.props.filter(prop => not scene.has(prop)) { night.haul(prop) }
  for prop in scene.filter(prop => not night.stage.props.has(prop)) { night.haul(prop) }
  night.raise_curtain()
  night.lower_curtain()
}
