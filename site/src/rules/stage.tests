test "each haul takes a move, and there's no time for a fourth" {
  var stage = Stage([:teapot, :wardrobe])
  for prop in [Prop.wardrobe, :moon, :drum] { stage.haul(prop) }
  expect stage.props == [:teapot, :moon, :drum]
  expect stage.moves_left() == 0
  expect stage.haul(:teapot) fails :no_time
  expect stage.haul(:radio) fails :no_time
}

test "hauling a prop back returns its move, even the last" {
  var stage = Stage([:teapot, :wardrobe])
  for prop in [Prop.wardrobe, :moon, :drum, :wardrobe, :moon] { stage.haul(prop) }
  expect stage.props == [:teapot, :drum, :wardrobe]
  expect stage.moves_left() == 2
}

test "a full stage takes nothing more, not even a prop that was just hauled off" {
  var stage = Stage([:bicycle, :candle, :drum, :moon])
  expect stage.haul(:radio) fails :no_room
  stage.haul(:moon)
  stage.haul(:radio)
  expect stage.haul(:moon) fails :no_room
  expect stage.moves_left() == 1
}

test "a saved stage is refused if it has the same prop twice" {
  saved = `{"leftovers":["moon"],"props":["moon"],"moved":[]}`
  expect json.try_decode<Stage>(saved) is not none
  expect json.try_decode<Stage>(saved.replace(`"props":[`, `"props":["moon",`)) is none
}
