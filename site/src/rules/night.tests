import ../plain_game { PlainGame, all_stagings }
import ./helpers { play }

test "nothing is stirred until the curtain rises" {
  var night = Night(Staging(:nell, 1))
  expect night.players(0) == [:wardrobe, :teapot]
  expect night.stirred().is_empty()
  night.raise_curtain()
  expect night.stirred() == [:wardrobe]
}

test "a prop that's never moved plays all night, and its memory counts once" {
  night = play(:nell, [[], [], [], []])
  expect night.phase == :awake
  expect night.scenes.all(scene => scene == [:teapot, :wardrobe])
  expect night.stirred() == [:wardrobe, :teapot]
}

test "a dream keeps its cast after the scenery has changed" {
  night = play(:nell, [[:wardrobe], [:teapot, :moon]])
  expect night.players(0) == [:teapot]
  expect night.players(1) == [:moon]
}

test "a curtain that's pulled twice doesn't skip a dream or give more moves" {
  var night = Night(Staging(:nell, 1))
  night.haul(:moon)
  night.lower_curtain()
  expect night.stage.moves_left() == 2
  night.raise_curtain()
  night.raise_curtain()
  night.haul(:drum)
  expect night.dream_index() == 0 and not night.stage.props.has(:drum)
}

// Reads a saved night of Nell's, in which nothing has been moved since the last dream.
fn is_readable(phase: Phase, onstage: Str, scenes: Str) -> Bool {
  stage = `{"moved":[],"leftovers":` + onstage + `,"props":` + onstage + "}"
  start = `{"sleeper":"nell","phase":"` + phase.name + `","stage":` + stage
  json.try_decode<Night>(start + `,"scenes":` + scenes + "}") is not none
}

test "a saved night is refused if a prop left the stage without being moved" {
  phase = each(Phase.changing, Phase.dreaming)
  expect is_readable(phase, `["moon"]`, `[["moon"]]`)
  expect not is_readable(phase, `["moon"]`, `[["moon","drum"]]`)
}

test "a saved night is refused if a dream had more props than parts" {
  four = `"bicycle","candle","drum","moon"`
  expect is_readable(:changing, "[{four}]", "[[{four}],[{four}]]")
  expect not is_readable(:changing, "[{four}]", "[[{four},\"radio\"],[{four}]]")
}

test "every staging opens with its own scenery, and has the dreams in its own order" {
  for staging in all_stagings {
    (night, game) = (Night(staging), PlainGame(staging))
    expect night.stage.props == game.onstage
    for index in 0..4 { expect night.dream(index) == game.dream(index) }
  }
}

test "memories are stirred in the staging's order" {
  night = play(:nell, [[:wardrobe], [:teapot, :rowboat], [:candle], [:trumpet]], staging: 3)
  expect night.stirred() == [:teapot, :rowboat, :overcoat, :trumpet]
}

test "a saved night is refused if its jammed prop is missing, or was from any dream" {
  saved = json.encode(play(:nell, [[:wardrobe], [:candle]], staging: 3))
  expect json.try_decode<Night>(saved) is not none
  expect json.try_decode<Night>(saved.replace(`["overcoat","candle"]`, `["candle"]`)) is none
  expect json.try_decode<Night>(saved.replace(`["overcoat"]`, "[]")) is none
  unplayed = json.encode(Night(Staging(:nell, 3)))
  expect json.try_decode<Night>(unplayed.replace(`"overcoat",`, "")) is none
}
