const boss = Role { title: "The Boss", part: :judge, scale: :huge, shape: :boxy }
const nook = Role { title: "The Nook", part: :shelter, scale: :small, shape: :round }

test "each role takes its best match" {
  expect cast([boss, nook], [:teapot, :wardrobe], :nell) == [:wardrobe, :teapot]
}

test "a leftover teapot has to play the boss, though it's perfect for a later role" {
  expect cast([boss, nook], [:teapot], :nell) == [:teapot]
}

test "an empty stage leaves every role unplayed" { expect cast([boss, nook], [], :nell).is_empty() }

test "a tie goes in alphabetical order, whichever prop came on first" {
  expect cast([boss], [:rowboat, :moon], :nell) == [:moon]
  expect cast([boss], [:moon, :rowboat], :nell) == [:moon]
}

test "the same props are cast differently in another head" {
  expect cast([boss], [:candle, :teapot], :nell) == [:candle]
  expect cast([boss], [:candle, :teapot], :otto) == [:teapot]
}

test "casting agrees with sorting the free props for each role" (
  wanted: List<Role>,
  onstage: List<Prop>,
  sleeper: Sleeper,
) {
  var free = Prop.all.filter(prop => onstage.has(prop)), expected = List<Prop>()
  for role in wanted {
    best = free.sorted_by(prop => -role.score(prop, sleeper)).first() else break
    expected.push(best)
    free.retain(prop => prop != best)
  }

  expect cast(wanted, onstage, sleeper) == expected
}
