// What's kept between visits: the night that each sleeper is in, and the mornings seen so far.
import json { Json }
import ../story/sleepers { Sleeper }
import ../story/stagings { Staging }
import ./morning { Outcome }
import ./night { Night }
import ./props { Prop }

pub type Logbook { nights: Map<Sleeper, Night>, mornings: Set<(Sleeper, Outcome)> }
  // The page hauls for the sleeper that a night names, so that has to be the one it's filed under.
  claim every sleeper, night in @nights { night.sleeper == sleeper }
  // These also cover any method that's added later.
  claim every method except [haul, start_over] {
    every sleeper: Sleeper {
      @night_of(sleeper).stage.props == (old self).night_of(sleeper).stage.props
    }
  }
  claim every method except [pull_curtain] { @mornings == old @mornings }

pub Logbook is Json

// The night that the player was shown has since been changed, by another tab.
pub data OutOfDate {}

pub spec fn keeps_other_nights(was: Logbook, now: Logbook, sleeper: Sleeper) -> Bool {
  every other: Sleeper {
    other == sleeper or identical(now.nights.get(other), was.nights.get(other))
  }
}

pub fn Logbook.new() -> Logbook {
  claim every sleeper: Sleeper { result.night_of(sleeper).is_untouched() }
  claim every sleeper: Sleeper {
    every outcome: Outcome { not result.has_seen(sleeper, outcome) }
  }

  Logbook { nights: Map(), mornings: Set() }
}

// Reads a save. If it's damaged, this keeps each night and each morning that can still be read.
pub fn salvage(text: Str) -> Logbook? {
  if json.try_decode<Logbook>(text) is some(whole) { return whole }

  save = json.parse(text) catch json.Error(_) { return none }
  var book = Logbook()
  for entry in save.at("nights").as_list() else json.no_items {
    (sleeper, night) = json.try_decode<(Sleeper, Night)>(entry.json()) else continue
    if night.sleeper == sleeper { book.nights[sleeper] = night }
  }

  for entry in save.at("mornings").as_list() else json.no_items {
    book.mornings.add(json.try_decode<(Sleeper, Outcome)>(entry.json()) else continue)
  }

  book
}

pub fn Logbook.night_of(self, sleeper: Sleeper) -> Night {
  claim result.sleeper == sleeper
  claim if @nights.get(sleeper) is some(kept) {
    identical(result, kept)
  } else {
    result.is_untouched()
  }

  @nights.get(sleeper) else Night(Staging(sleeper, 1))
}

pub fn Logbook.has_seen(self, sleeper: Sleeper, outcome: Outcome) -> Bool {
  @mornings.has((sleeper, outcome))
}

pub fn Logbook.mornings_seen(self, sleeper: Sleeper) -> Int {
  morning.outcomes.count(outcome => @has_seen(sleeper, outcome))
}

// Each change is given the night that the player was shown, and is refused if that's not the one
// in the logbook, since they didn't mean it for any other.
pub fn Logbook.haul(edit self, shown: Night, prop: Prop) {
  spec sleeper = shown.sleeper
  spec was = old @night_of(sleeper)
  claim keeps_other_nights(old self, self, sleeper)
  claim fails == (was != shown or (was.phase == :changing and not was.stage.can_haul(prop)))
  claim if fails or was.phase != :changing { identical(@night_of(sleeper), was) }

  // The prop that's hauled moves, and no other does.
  claim if succeeds and was.phase == :changing {
    every other: Prop {
      (@night_of(sleeper).stage.props.has(other) != was.stage.props.has(other)) == (other == prop)
    }
  }

  claim @night_of(sleeper).phase == was.phase and @night_of(sleeper).scenes == was.scenes
  claim @night_of(sleeper).stage.leftovers == was.stage.leftovers

  if @night_of(shown.sleeper) != shown { fail OutOfDate {} }
  @nights.get_or_insert(shown.sleeper, Night(Staging(shown.sleeper, 1))).haul(prop)
}

// Raises the curtain if it's down and lowers it if it's up, noting the morning if that has come.
pub fn Logbook.pull_curtain(edit self, shown: Night) {
  spec sleeper = shown.sleeper
  spec was = old @night_of(sleeper)
  claim keeps_other_nights(old self, self, sleeper)
  claim fails == (was != shown)
  claim if fails { identical(self, old self) }
  claim if succeeds {
    (@night_of(sleeper).phase == :dreaming) == (was.phase == :changing)
  }

  // No dream is played with scenery that the player didn't see.
  claim @night_of(sleeper).scenes
    == if succeeds and shown.phase == :changing {
      was.scenes + [shown.stage.props]
    } else {
      was.scenes
    }

  // The album gains the morning that the sleeper woke to, and nothing else, and loses none.
  claim every whose: Sleeper {
    every outcome: Outcome {
      is_todays = succeeds
        and whose == sleeper
        and @night_of(sleeper).phase == :awake
        and outcome == morning.after(@night_of(sleeper)).outcome
      @has_seen(whose, outcome) == ((old self).has_seen(whose, outcome) or is_todays)
    }
  }

  if @night_of(shown.sleeper) != shown { fail OutOfDate {} }
  edit tonight = @nights.get_or_insert(shown.sleeper, Night(Staging(shown.sleeper, 1)))
  if tonight.phase == :changing { tonight.raise_curtain() } else { tonight.lower_curtain() }
  if tonight.phase == :awake {
    @mornings.add((shown.sleeper, morning.after(tonight).outcome))
  }
}

pub fn Logbook.start_over(edit self, shown: Night) {
  claim keeps_other_nights(old self, self, shown.sleeper)
  claim fails == ((old self).night_of(shown.sleeper) != shown)
  claim if fails { identical(self, old self) } else { @night_of(shown.sleeper).is_untouched() }

  if @night_of(shown.sleeper) != shown { fail OutOfDate {} }
  @nights[shown.sleeper] = Night(Staging(shown.sleeper, 1))
}
