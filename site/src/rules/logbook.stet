// What's kept between visits: the night that each sleeper is in, and the mornings seen so far.
import json { Json }
import ../story/sleepers { Sleeper }
import ./morning { Outcome }
import ./night { Night }
import ./props { Prop }

pub type Logbook { nights: Map<Sleeper, Night>, mornings: Set<(Sleeper, Outcome)> }
pub Logbook is Json

pub fn Logbook.new() -> Logbook { Logbook { nights: Map(), mornings: Set() } }

pub fn Logbook.night_of(self, sleeper: Sleeper) -> Night {
  @nights.get(sleeper) else Night(sleeper)
}

pub fn Logbook.has_seen(self, sleeper: Sleeper, outcome: Outcome) -> Bool {
  @mornings.has((sleeper, outcome))
}

pub fn Logbook.mornings_seen(self, sleeper: Sleeper) -> Int {
  morning.outcomes.count(outcome => @has_seen(sleeper, outcome))
}

pub fn Logbook.haul(edit self, sleeper: Sleeper, prop: Prop) {
  @nights.get_or_insert(sleeper, Night(sleeper)).haul(prop)
}

// Raises the curtain if it's down and lowers it if it's up, noting the morning if that has come.
pub fn Logbook.pull_curtain(edit self, sleeper: Sleeper) {
  edit tonight = @nights.get_or_insert(sleeper, Night(sleeper))
  if tonight.phase == :changing { tonight.raise_curtain() } else { tonight.lower_curtain() }
  if tonight.phase == :awake { @mornings.add((sleeper, morning.after(tonight).outcome)) }
}

pub fn Logbook.start_over(edit self, sleeper: Sleeper) { @nights[sleeper] = Night(sleeper) }
