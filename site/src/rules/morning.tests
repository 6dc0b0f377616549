import ./helpers { play }

test "stirring all that a sleeper needs brings the breakthrough" {
  night = play(:nell, [[:wardrobe], [], [:trumpet], [:rowboat]])
  expect after(night) == Morning { outcome: :breakthrough, cited: [:teapot, :trumpet, :rowboat] }
}

test "one dread spoils it" {
  expect decide(:nell, [:wardrobe, :teapot, :trumpet, :rowboat]).outcome == :led_by(:longing)
}

test "otherwise the feeling with the most memories leads, and only they are cited" {
  morning = decide(:nell, [:moon, :drum, :teapot, :radio])
  expect morning == Morning { outcome: :led_by(:comfort), cited: [:moon, :teapot] }
}

test "in a tie, the freshest memory decides" {
  expect decide(:nell, [:wardrobe, :teapot]).outcome == :led_by(:comfort)
  expect decide(:nell, [:teapot, :wardrobe]).outcome == :led_by(:dread)
}

test "a prop that played but didn't convince isn't cited" {
  night = play(:nell, [[:wardrobe], [:teapot], [], []])
  expect after(night) == Morning { outcome: :blank, cited: [] }
}

fn outcome(sleeper: Sleeper, changes: List<List<Prop>>) -> Outcome {
  after(play(sleeper, changes)).outcome
}

// The prompter's tests reach the three breakthroughs.
test "Nell can wake to each of her other mornings" {
  expect outcome(:nell, [[], [], [], []]) == :led_by(:comfort)
  expect outcome(:nell, [[], [], [:bicycle], []]) == :led_by(:daring)
  expect outcome(:nell, [[], [], [], [:rowboat]]) == :led_by(:longing)
  expect outcome(:nell, [[], [], [], [:candle]]) == :led_by(:dread)
}

test "Otto can wake to each of his other mornings" {
  expect outcome(:otto, [[], [], [:suitcase, :bicycle, :candle], [:teapot, :radio]])
    == :led_by(:comfort)
  expect outcome(:otto, [[], [], [:suitcase, :bicycle, :drum], [:teapot, :moon]])
    == :led_by(:daring)
  expect outcome(:otto, [[], [], [:suitcase, :lighthouse], [:bicycle]]) == :led_by(:longing)
  expect outcome(:otto, [[], [], [], []]) == :led_by(:dread)
  expect outcome(:otto, [[:overcoat, :suitcase], [:teapot], [], []]) == :blank
}

test "Juno can wake to each of her other mornings" {
  expect outcome(:juno, [[], [:bicycle], [:trumpet, :rowboat], [:rowboat, :lighthouse, :overcoat]])
    == :led_by(:comfort)
  expect outcome(:juno, [[], [:trumpet], [:moon, :candle, :overcoat], [:overcoat, :wardrobe]])
    == :led_by(:daring)
  expect outcome(:juno, [[], [], [:trumpet, :teapot], [:teapot, :radio]]) == :led_by(:longing)
  expect outcome(:juno, [[], [], [], []]) == :led_by(:dread)
  expect outcome(:juno, [[:drum, :moon], [:bicycle], [], []]) == :blank
}

test "a breakthrough cites the needed memories, and not the others that were stirred" {
  morning = decide(:nell, [:moon, :rowboat, :trumpet, :teapot])
  expect morning == Morning { outcome: :breakthrough, cited: [:teapot, :trumpet, :rowboat] }
}

test "the album has one place for every morning" (wanted: Outcome) {
  expect outcomes.count(listed => listed == wanted) == 1
}
