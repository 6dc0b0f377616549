// The six ways in which each sleeper's night is staged.
import json { Json }
import ../rules/props { Prop }
import ../rules/script { Dream }
import ./sleepers { Sleeper }

pub const stagings_a_sleeper = 6

pub type StagingNumber = Int where 1 <= it <= stagings_a_sleeper

pub data Staging { sleeper: Sleeper, number: StagingNumber }
pub Staging is Json

// `order` numbers the dreams from 1, as the sleeper's script lists them.
data Setup { order: List<Int>, opening: List<Prop> }

// In stagings 2 to 6 the first prop of `opening` is the jammed one, so its order matters.
table setup(sleeper: Sleeper, number: StagingNumber) -> Setup {
  :nell | 1 => Setup { order: [1, 2, 3, 4], opening: [:teapot, :wardrobe] }
  :nell | 2 => Setup { order: [4, 2, 3, 1], opening: [:candle, :bicycle, :suitcase, :moon] }
  :nell | 3 => Setup { order: [3, 2, 4, 1], opening: [:overcoat, :wardrobe, :candle] }
  :nell | 4 => Setup { order: [2, 1, 3, 4], opening: [:moon, :drum, :overcoat, :wardrobe] }
  :nell | 5 => Setup { order: [3, 2, 1, 4], opening: [:radio, :drum, :wardrobe, :candle] }
  :nell | 6 => Setup { order: [3, 1, 2, 4], opening: [:candle, :moon, :lighthouse, :bicycle] }
  :otto | 1 => Setup { order: [1, 2, 3, 4], opening: [:overcoat, :suitcase, :teapot] }
  :otto | 2 => Setup { order: [2, 3, 4, 1], opening: [:bicycle, :moon, :rowboat, :wardrobe] }
  :otto | 3 => Setup { order: [1, 3, 2, 4], opening: [:trumpet, :moon, :teapot] }
  :otto | 4 => Setup { order: [4, 3, 2, 1], opening: [:wardrobe, :trumpet, :moon, :overcoat] }
  :otto | 5 => Setup { order: [3, 2, 4, 1], opening: [:moon, :rowboat, :overcoat, :teapot] }
  :otto | 6 => Setup { order: [3, 1, 4, 2], opening: [:radio, :overcoat, :bicycle, :suitcase] }
  :juno | 1 => Setup { order: [1, 2, 3, 4], opening: [:bicycle, :drum, :moon, :trumpet] }
  :juno | 2 => Setup { order: [3, 4, 1, 2], opening: [:candle, :trumpet, :moon] }
  :juno | 3 => Setup { order: [1, 4, 2, 3], opening: [:suitcase, :candle, :bicycle, :lighthouse] }
  :juno | 4 => Setup { order: [4, 1, 2, 3], opening: [:lighthouse, :trumpet, :moon, :candle] }
  :juno | 5 => Setup { order: [4, 3, 2, 1], opening: [:drum, :moon, :bicycle, :suitcase] }
  :juno | 6 => Setup { order: [2, 3, 4, 1], opening: [:trumpet, :overcoat, :wardrobe, :lighthouse] }
}

pub fn Staging.new(sleeper: Sleeper, number: StagingNumber) -> Staging {
  Staging { sleeper, number }
}

pub fn stagings_of(sleeper: Sleeper) -> List<Staging> {
  List.filled_by(stagings_a_sleeper, at => Staging(sleeper, at + 1))
}

pub fn Staging.next(self) -> Staging? { Staging(@sleeper, try StagingNumber.of(@number + 1)) }

// What's onstage when the night begins.
pub fn Staging.opening(self) -> List<Prop> { setup(@sleeper, @number).opening }

// The prop that can't be hauled off. The first staging has none.
pub fn Staging.jammed(self) -> Prop? {
  if @number == 1 { none } else { @opening()[0] }
}

pub fn Staging.dream(self, index: Int) -> read Dream {
  @sleeper.script().dreams[setup(@sleeper, @number).order[index] - 1]
}

// Finding these takes too long for the lobby, so they're written down, and a test checks them
// against every way to play.
table pars(sleeper: Sleeper) -> List<Int> {
  :nell => [3, 6, 5, 6, 6, 8]
  :otto => [7, 6, 7, 8, 8, 8]
  :juno => [10, 9, 10, 10, 11, 11]
}

// The fewest moves that bring a breakthrough.
pub fn Staging.par(self) -> Int { pars(@sleeper)[@number - 1] }
