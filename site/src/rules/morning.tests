import ./helpers { play }

test "stirring all that a sleeper needs brings the breakthrough" {
  night = play(:nell, [[:wardrobe], [], [:trumpet], [:rowboat]])
  expect after(night) == Morning { outcome: :breakthrough, cited: [:teapot, :trumpet, :rowboat] }
}

test "one dread spoils it" {
  expect decide(:nell, [:wardrobe, :teapot, :trumpet, :rowboat]).outcome == :led_by(:longing)
}

test "otherwise the feeling with the most memories leads, and only they are cited" {
  morning = decide(:nell, [:moon, :drum, :teapot, :radio])
  expect morning == Morning { outcome: :led_by(:comfort), cited: [:moon, :teapot] }
}

test "in a tie, the freshest memory decides" {
  expect decide(:nell, [:wardrobe, :teapot]).outcome == :led_by(:comfort)
  expect decide(:nell, [:teapot, :wardrobe]).outcome == :led_by(:dread)
}

test "a prop that played but didn't convince isn't cited" {
  night = play(:nell, [[:wardrobe], [:teapot], [], []])
  expect after(night) == Morning { outcome: :blank, cited: [] }
}
