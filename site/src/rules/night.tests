import ./helpers { play }

test "nothing is stirred until the curtain rises" {
  var night = Night(:nell)
  expect night.players(0) == [:wardrobe, :teapot]
  expect night.stirred().is_empty()
  night.raise_curtain()
  expect night.stirred() == [:wardrobe]
}

test "a prop that's never moved plays all night, and its memory counts once" {
  night = play(:nell, [[], [], [], []])
  expect night.phase == :awake
  expect night.scenes.all(scene => scene == [:teapot, :wardrobe])
  expect night.stirred() == [:wardrobe, :teapot]
}

test "a dream keeps its cast after the scenery has changed" {
  night = play(:nell, [[:wardrobe], [:teapot, :moon]])
  expect night.players(0) == [:teapot]
  expect night.players(1) == [:moon]
}

test "a curtain that's pulled twice doesn't skip a dream or give more moves" {
  var night = Night(:nell)
  night.haul(:moon)
  night.lower_curtain()
  expect night.stage.moves_left() == 2
  night.raise_curtain()
  night.raise_curtain()
  night.haul(:drum)
  expect night.dream_index() == 0 and not night.stage.props.has(:drum)
}
