// The roles that a dream has to fill, and how well a prop matches one.
import ../story/sleepers { Sleeper }
import ./props { Feeling, Prop, Scale, Shape }

pub const perfect_score = 10

// A prop that scores this much in its role is convincing, and stirs its memory.
pub const convincing_score = 6

// The stock parts of all dreams. Each calls for a feeling, and has its own costume.
pub table Part | label: Str               | feeling: Feeling {
  pursuer      | "Something to flee"      | :dread
  judge        | "Someone to answer to"   | :dread
  shelter      | "Somewhere to hide"      | :comfort
  friend       | "Someone kind"           | :comfort
  escape       | "A way out"              | :daring
  hero         | "Someone to follow"      | :daring
  prize        | "Something out of reach" | :longing
  leaver       | "Someone leaving"        | :longing
}

// `line` tells what happens in the dream, with a * in place of the prop's name.
pub data Role { title: Text, part: Part, scale: Scale, shape: Shape, line: Text = "" }

// The points that a prop gets for each way in which it can suit a role.
pub data Match { scale: u8, shape: u8, feeling: u8 }

pub fn Match.total(self) -> Int { Int(@scale) + @shape + @feeling }

pub fn Match.is_convincing(self) -> Bool { @total() >= convincing_score }

table scale_points(steps_apart: Int) -> u8 {
  0    => 4
  1    => 2
  else => 0
}

pub fn Role.audition(self, prop: Prop, sleeper: Sleeper) -> Match {
  spec tests = [prop.scale == @scale, prop.shape == @shape, sleeper.feeling(prop) == @part.feeling]
  spec is_one_size_off = (prop.scale == :medium) != (@scale == :medium)

  // These are the points that How to play promises.
  claim result.scale == if prop.scale == @scale { 4 } else if is_one_size_off { 2 } else { 0 }
  claim result.shape == if prop.shape == @shape { 3 } else { 0 }
  claim result.feeling == if sleeper.memory(prop).feeling == @part.feeling { 3 } else { 0 }

  // This is the rule of thumb that the page gives: any two of the three will do.
  claim result.is_convincing() == (tests.count(is_met => is_met) >= 2)
  claim (result.total() == perfect_score) == tests.all(is_met => is_met)
  claim 0 <= result.total() <= perfect_score

  Match {
    scale: scale_points((Int(prop.scale) - Int(@scale)).abs()),
    shape: if prop.shape == @shape { 3 } else { 0 },
    feeling: if sleeper.feeling(prop) == @part.feeling { 3 } else { 0 },
  }
}

pub fn Role.score(self, prop: Prop, sleeper: Sleeper) -> Int {
  spec points = @audition(prop, sleeper)
  claim result == points.scale + points.shape + points.feeling

  @audition(prop, sleeper).total()
}

test "a match adds up size, shape and what the prop means to this sleeper" {
  boss = Role { title: "The Boss", part: :judge, scale: :huge, shape: :boxy }
  expect boss.audition(:wardrobe, :nell) == Match { scale: 4, shape: 3, feeling: 3 }
  expect boss.audition(:wardrobe, :otto) == Match { scale: 4, shape: 3, feeling: 0 }
  expect boss.audition(:suitcase, :nell) == Match { scale: 2, shape: 3, feeling: 0 }
  expect boss.score(:teapot, :nell) == 0
  expect boss.score(:teapot, :otto) == 3
}
