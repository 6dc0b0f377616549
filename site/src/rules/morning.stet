// What the sleeper does about their problem, given the memories that the night stirred.
import json { Json }
import ../story/sleepers { Sleeper }
import ./night { Night }
import ./props { Feeling, Prop }

pub type Outcome = breakthrough | led_by(Feeling) | blank
pub Outcome is Json

pub const outcomes: List<Outcome> = [
  :breakthrough, :led_by(:comfort), :led_by(:daring), :led_by(:longing), :led_by(:dread), :blank,
]

// `cited` are the props whose memories the morning scene gives as its reasons.
pub data Morning { outcome: Outcome, cited: List<Prop> }

// Every other feeling that was stirred has fewer memories, or has as many but none as new. This
// does its own counting, so that a slip in `strength` can't change the rule too.
pub spec fn leads(feeling: Feeling, sleeper: Sleeper, stirred: [Prop]) -> Bool {
  own = stirred.count(prop => sleeper.feeling(prop) == feeling)
  every at, rival in stirred {
    theirs = stirred.count(prop => sleeper.feeling(prop) == sleeper.feeling(rival))
    has_newer = any later in at..stirred.size { sleeper.feeling(stirred[later]) == feeling }
    theirs < own or (theirs == own and has_newer)
  }
}

pub fn after(night: Night) -> Morning {
  spec sleeper = night.sleeper
  spec has_all_needs = every prop in sleeper.script().needs { night.has_stirred(prop) }
  spec has_dread = any prop: Prop { night.has_stirred(prop) and sleeper.feeling(prop) == :dread }

  // The morning cites only associations that were actually stirred.
  claim every prop in result.cited { night.has_stirred(prop) }

  // The sleeper never acts without a reason, and never ignores a night that stirred something.
  claim result.cited.is_empty() == (result.outcome == :blank)
  claim (result.outcome == :blank) == every prop: Prop { not night.has_stirred(prop) }

  claim (result.outcome == :breakthrough) == (has_all_needs and not has_dread)
  claim if result.outcome == :breakthrough { result.cited == sleeper.script().needs }

  // Any other morning is led by the strongest feeling, and cites all of its memories and no others.
  claim if result.outcome is :led_by(feeling) { leads(feeling, sleeper, night.stirred()) }
  claim if result.outcome is :led_by(feeling) {
    result.cited == night.stirred().filter(prop => sleeper.feeling(prop) == feeling)
  }

  decide(night.sleeper, night.stirred())
}

fn decide(sleeper: Sleeper, stirred: [Prop]) -> Morning {
  needs = sleeper.script().needs
  has_dread = stirred.any(prop => sleeper.feeling(prop) == :dread)
  if needs.all(prop => stirred.has(prop)) and not has_dread {
    return Morning { outcome: :breakthrough, cited: needs }
  }

  feeling = strongest_feeling(sleeper, stirred) else return Morning { outcome: :blank, cited: [] }
  Morning {
    outcome: :led_by(feeling),
    cited: stirred.filter(prop => sleeper.feeling(prop) == feeling),
  }
}

// The feeling with the most memories stirred. In a tie, the freshest memory decides.
fn strongest_feeling(sleeper: Sleeper, stirred: [Prop]) -> Feeling? {
  claim (result is none) == stirred.is_empty()
  claim if result is some(feeling) {
    any prop in stirred { sleeper.feeling(prop) == feeling }
  }

  claim every rival in stirred {
    result is some(feeling)
      and strength(sleeper.feeling(rival), sleeper, stirred) <= strength(feeling, sleeper, stirred)
  }

  claim if result is some(feeling) { leads(feeling, sleeper, stirred) }

  freshest =
    try stirred.reversed().max_by(prop => strength(sleeper.feeling(prop), sleeper, stirred))
  sleeper.feeling(freshest)
}

fn strength(feeling: Feeling, sleeper: Sleeper, stirred: [Prop]) -> Int {
  stirred.count(prop => sleeper.feeling(prop) == feeling)
}
