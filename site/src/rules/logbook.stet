// What's kept between visits: each staging's night and best, and the mornings seen so far.
import json { Json }
import ../story/sleepers { Sleeper }
import ../story/stagings { Staging }
import ./morning { Outcome }
import ./night { Night, is_sent_on }
import ./props { Prop }

pub type Logbook {
  nights: Map<Staging, Night>,
  mornings: Set<(Sleeper, Outcome)>,
  bests: Map<Staging, Size>,
}
  // The page hauls for the staging that a night names, so that has to be the one it's filed under.
  claim every staging, night in @nights { night.staging() == staging }
  // These also cover any method that's added later.
  claim every method except [haul, send_on, start_over] {
    every staging: Staging {
      @night_of(staging).stage.props == (old self).night_of(staging).stage.props
    }
  }
  claim every method except [pull_curtain] { @mornings == old @mornings }
  claim every method except [pull_curtain] { identical(@bests, old @bests) }

pub Logbook is Json {
  is_saved = true
  version = 2

  fn upgrade(take old: LogbookV1) -> Logbook {
    var nights = Map<Staging, Night>()
    for _, night in old.nights { nights[night.staging()] = night }
    Logbook { nights, mornings: old.mornings, bests: Map() }
  }
}

// A save from before the stagings. Its nights give no staging, so they're read as the first.
type LogbookV1 { nights: Map<Sleeper, Night>, mornings: Set<(Sleeper, Outcome)> }
  claim every sleeper, night in @nights { night.sleeper == sleeper }

pub LogbookV1 is Json

// The night that the player was shown has since been changed, by another tab.
pub data OutOfDate {}

pub spec fn keeps_other_nights(was: Logbook, now: Logbook, staging: Staging) -> Bool {
  every other: Staging {
    other == staging or identical(now.nights.get(other), was.nights.get(other))
  }
}

pub fn Logbook.new() -> Logbook {
  claim every staging: Staging { result.night_of(staging).is_untouched() }
  claim every staging: Staging { result.best_of(staging) is none }
  claim every sleeper: Sleeper {
    every outcome: Outcome { not result.has_seen(sleeper, outcome) }
  }

  Logbook { nights: Map(), mornings: Set(), bests: Map() }
}

// Reads a save. If it's damaged, this keeps each night, morning and best that can still be read.
pub fn salvage(text: Str) -> Logbook? {
  if json.try_decode<Logbook>(text) is some(whole) { return whole }

  save = json.parse(text) catch json.Error(_) { return none }
  var book = Logbook()
  for entry in save.at("nights").as_list() else json.no_items {
    (staging, night) = read_filed_night(entry.json()) else continue
    if night.staging() == staging { book.nights[staging] = night }
  }

  for entry in save.at("mornings").as_list() else json.no_items {
    book.mornings.add(json.try_decode<(Sleeper, Outcome)>(entry.json()) else continue)
  }

  for entry in save.at("bests").as_list() else json.no_items {
    (staging, best) = json.try_decode<(Staging, Size)>(entry.json()) else continue
    book.bests[staging] = best
  }

  book
}

// A save from before the stagings files each night under its sleeper alone.
fn read_filed_night(entry: Str) -> (Staging, Night)? {
  if json.try_decode<(Sleeper, Night)>(entry) is some((sleeper, night)) {
    return (Staging(sleeper, 1), night)
  }

  json.try_decode<(Staging, Night)>(entry)
}

pub fn Logbook.night_of(self, staging: Staging) -> Night {
  claim result.staging() == staging
  claim if @nights.get(staging) is some(kept) {
    identical(result, kept)
  } else {
    result.is_untouched()
  }

  @nights.get(staging) else Night(staging)
}

// The fewest moves of any breakthrough that the player has reached in a staging.
pub fn Logbook.best_of(self, staging: Staging) -> Size? { @bests.get(staging) }

pub fn Logbook.has_met_par(self, staging: Staging) -> Bool {
  @best_of(staging) is some(best) and best <= staging.par()
}

pub fn Logbook.has_seen(self, sleeper: Sleeper, outcome: Outcome) -> Bool {
  @mornings.has((sleeper, outcome))
}

pub fn Logbook.mornings_seen(self, sleeper: Sleeper) -> Int {
  morning.outcomes.count(outcome => @has_seen(sleeper, outcome))
}

// Each change is given the night that the player was shown, and is refused if that's not the one
// in the logbook, since they didn't mean it for any other. This isn't a method, because one that
// lends out a night would have to be left out of the claims on every method.
fn night_to_change(edit nights: Map<Staging, Night>, shown: Night) -> edit Night fails OutOfDate {
  staging = shown.staging()
  if (nights.get(staging) else Night(staging)) != shown { fail OutOfDate {} }
  nights.get_or_insert(staging, Night(staging))
}

pub fn Logbook.haul(edit self, shown: Night, prop: Prop) {
  spec staging = shown.staging()
  spec was = old @night_of(staging)
  claim keeps_other_nights(old self, self, staging)
  claim fails == (was != shown or (was.phase == :changing and not was.can_haul(prop)))
  claim if fails or was.phase != :changing { identical(@night_of(staging), was) }

  // The prop that's hauled moves, and no other does.
  claim if succeeds and was.phase == :changing {
    every other: Prop {
      (@night_of(staging).stage.props.has(other) != was.stage.props.has(other)) == (other == prop)
    }
  }

  claim @night_of(staging).phase == was.phase and @night_of(staging).scenes == was.scenes
  claim @night_of(staging).stage.leftovers == was.stage.leftovers

  night_to_change(edit @nights, shown).haul(prop)
}

pub fn Logbook.send_on(edit self, shown: Night, position: Int, understudy: Prop) {
  spec staging = shown.staging()
  spec was = old @night_of(staging)
  claim keeps_other_nights(old self, self, staging)
  claim fails == (was != shown or was.hitch(position, understudy) is not none)
  claim if fails {
    identical(@night_of(staging), was)
  } else {
    is_sent_on(was, @night_of(staging), position, understudy)
  }

  claim @night_of(staging).phase == was.phase and @night_of(staging).scenes == was.scenes
  claim @night_of(staging).stage.leftovers == was.stage.leftovers

  night_to_change(edit @nights, shown).send_on(position, understudy)
}

// Raises the curtain if it's down and lowers it if it's up. If that brings the morning, it notes
// that, and any new best.
pub fn Logbook.pull_curtain(edit self, shown: Night) {
  spec staging = shown.staging()
  spec was = old @night_of(staging)
  claim keeps_other_nights(old self, self, staging)
  claim fails == (was != shown)
  claim if fails { identical(self, old self) }
  claim if succeeds {
    (@night_of(staging).phase == :dreaming) == (was.phase == :changing)
  }

  // No dream is played with scenery that the player didn't see.
  claim @night_of(staging).scenes
    == if succeeds and shown.phase == :changing {
      was.scenes + [shown.stage.props]
    } else {
      was.scenes
    }

  // The album gains the morning that the sleeper woke to, and nothing else, and loses none.
  claim every whose: Sleeper {
    every outcome: Outcome {
      is_todays = succeeds
        and whose == shown.sleeper
        and @night_of(staging).phase == :awake
        and outcome == morning.after(@night_of(staging)).outcome
      @has_seen(whose, outcome) == ((old self).has_seen(whose, outcome) or is_todays)
    }
  }

  // A best changes only when a breakthrough there is the first, or takes fewer moves.
  claim every other: Staging {
    other == staging or @best_of(other) == (old self).best_of(other)
  }

  spec old_best = old @best_of(staging)
  spec is_won =
    was.phase == :dreaming and was.scenes.size == 4 and morning.after(was).outcome == :breakthrough
  spec is_fewest = not (old_best is some(best) and best <= was.moves())
  claim @best_of(staging)
    == if succeeds and is_won and is_fewest { some(was.moves()) } else { old_best }

  // No night, however badly it goes, costs the player a star.
  claim every other: Staging {
    if (old self).has_met_par(other) { @has_met_par(other) }
  }

  edit tonight = night_to_change(edit @nights, shown)
  if tonight.phase == :changing { tonight.raise_curtain() } else { tonight.lower_curtain() }
  if tonight.phase == :awake {
    record_morning(edit @mornings, edit @bests, tonight, was_already_over: shown.phase == :awake)
  }
}

// This isn't a method either, since only `pull_curtain` may change the album and the bests.
fn record_morning(
  edit mornings: Set<(Sleeper, Outcome)>,
  edit bests: Map<Staging, Size>,
  night: Night,
  was_already_over: Bool,
) {
  outcome = morning.after(night).outcome
  mornings.add((night.sleeper, outcome))

  // A night that was already over may have been won before there were bests, and then sets none.
  if outcome != :breakthrough or was_already_over { return }
  moves = night.moves()
  bests[night.staging()] = min(moves, bests.get(night.staging()) else moves)
}

pub fn Logbook.start_over(edit self, shown: Night) {
  claim keeps_other_nights(old self, self, shown.staging())
  claim fails == ((old self).night_of(shown.staging()) != shown)
  claim if fails { identical(self, old self) } else { @night_of(shown.staging()).is_untouched() }

  night_to_change(edit @nights, shown) = Night(shown.staging())
}
