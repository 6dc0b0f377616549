import ../plain_game { PlainGame, all_stagings }
import ./helpers { play }

test "nothing is stirred until the curtain rises" {
  var night = Night(Staging(:nell, 1))
  expect night.players(0) == [:wardrobe, :teapot]
  expect night.stirred().is_empty()
  night.raise_curtain()
  expect night.stirred() == [:wardrobe]
}

test "a prop that's never moved plays all night, and its memory counts once" {
  night = play(:nell, [[], [], [], []])
  expect night.phase == :awake
  expect night.scenes.all(scene => scene == [:teapot, :wardrobe])
  expect night.stirred() == [:wardrobe, :teapot]
}

test "a dream keeps its cast after the scenery has changed" {
  night = play(:nell, [[:wardrobe], [:teapot, :moon]])
  expect night.players(0) == [:teapot]
  expect night.players(1) == [:moon]
}

test "a curtain that's pulled twice doesn't skip a dream or give more moves" {
  var night = Night(Staging(:nell, 1))
  night.haul(:moon)
  night.lower_curtain()
  expect night.stage.moves_left() == 2
  night.raise_curtain()
  night.raise_curtain()
  night.haul(:drum)
  expect night.dream_index() == 0 and not night.stage.props.has(:drum)
}

// Reads a saved night of Nell's, in which nothing has been moved since the last dream.
fn is_readable(phase: Phase, onstage: Str, scenes: Str) -> Bool {
  stage = `{"moved":[],"leftovers":` + onstage + `,"props":` + onstage + "}"
  start = `{"sleeper":"nell","phase":"` + phase.name + `","stage":` + stage
  json.try_decode<Night>(start + `,"scenes":` + scenes + "}") is not none
}

test "a saved night is refused if a prop left the stage without being moved" {
  phase = each(Phase.changing, Phase.dreaming)
  expect is_readable(phase, `["moon"]`, `[["moon"]]`)
  expect not is_readable(phase, `["moon"]`, `[["moon","drum"]]`)
}

test "a saved night is refused if a dream had more props than parts" {
  four = `"bicycle","candle","drum","moon"`
  expect is_readable(:changing, "[{four}]", "[[{four}],[{four}]]")
  expect not is_readable(:changing, "[{four}]", "[[{four},\"radio\"],[{four}]]")
}

test "every staging opens with its own scenery, and has the dreams in its own order" {
  for staging in all_stagings {
    (night, game) = (Night(staging), PlainGame(staging))
    expect night.stage.props == game.onstage
    for index in 0..4 { expect night.dream(index) == game.dream(index) }
  }
}

test "memories are stirred in the staging's order" {
  night = play(:nell, [[:wardrobe], [:teapot, :rowboat], [:candle], [:trumpet]], staging: 3)
  expect night.stirred() == [:teapot, :rowboat, :overcoat, :trumpet]
}

test "a saved night is refused if its jammed prop is missing, or was from any dream" {
  saved = json.encode(play(:nell, [[:wardrobe], [:candle]], staging: 3))
  expect json.try_decode<Night>(saved) is not none
  expect json.try_decode<Night>(saved.replace(`["overcoat","candle"]`, `["candle"]`)) is none
  expect json.try_decode<Night>(saved.replace(`["overcoat"]`, "[]")) is none
  unplayed = json.encode(Night(Staging(:nell, 3)))
  expect json.try_decode<Night>(unplayed.replace(`"overcoat",`, "")) is none
}

test "a prop can go back on for a leftover on a full stage, with no moves left" {
  var night = Night(Staging(:nell, 3))
  for prop in [Prop.wardrobe, :trumpet, :radio] { night.haul(prop) }
  expect night.player_of(0) == :candle
  expect night.refusal(:candle) == :no_time and night.refusal(:wardrobe) == :no_room
  night.send_on(0, :wardrobe)
  expect night.player_of(0) == :wardrobe and night.stage.moved == [:trumpet, :radio, :candle]
}

test "nobody is sent on during a dream, or after the last" {
  var (dreaming, awake) = (Night(Staging(:nell, 1)), play(:nell, [[], [], [], []]))
  dreaming.raise_curtain()
  expect dreaming.send_on(0, :rowboat) fails :not_changing
  expect awake.send_on(0, :rowboat) fails :not_changing
}

fn expect_same_understudy(night: Night, game: PlainGame, position: Int, prop: Prop) {
  hitch = game.hitch(position, prop)
  expect night.hitch(position, prop) == hitch
  var after = copy night
  after.send_on(position, prop) catch failure {
    expect hitch == failure and after == night
    return
  }

  scene = game.with_understudy(position, prop).onstage
  expect hitch is none and Set.of(after.stage.props) == Set.of(scene)
  expect after.stage.moves_left() == 3 - game.moves_for(scene)
  expect after.moves() == game.spent.sum() + game.moves_for(scene)
  for at in 0..4 {
    expect after.player_of(at) == if at == position { some(prop) } else { night.player_of(at) }
  }
}

test "every prop is sent on for every role, or refused, as in the plain game" (
  staging: Staging,
  changes: (List<Prop>, List<Prop>, List<Prop>, List<Prop>),
) {
  var night = Night(staging), game = PlainGame(staging)
  for hauls in [changes.0, changes.1, changes.2, changes.3] {
    for prop in hauls {
      if night.refusal(prop) is none { night.haul(prop) }
      game.haul(prop)
    }

    for position in 0..4 {
      for prop in Prop.all { expect_same_understudy(night, game, position, prop) }
    }

    night.raise_curtain()
    night.lower_curtain()
    game.play_dream()
  }
}
