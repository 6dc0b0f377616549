import ./helpers { play }
import ./morning

fn follow_prompter(edit night: Night) {
  while night.phase != :awake {
    scene = suggested_scene(night) else panic("the prompter gave up")
    for prop in night.stage.props.filter(prop => not scene.has(prop)) { night.haul(prop) }
    for prop in scene.filter(prop => not night.stage.props.has(prop)) { night.haul(prop) }
    night.raise_curtain()
    night.lower_curtain()
  }
}

test "following the prompter brings every sleeper to a breakthrough" {
  for sleeper in Sleeper.all {
    var night = Night(sleeper)
    follow_prompter(edit night)
    expect morning.after(night).outcome == :breakthrough
  }
}

test "the prompter keeps a scene that will do, and otherwise changes as little as it can" {
  var night = Night(:nell)
  expect suggested_scene(night) == [:teapot]
  for prop in [Prop.wardrobe, :moon, :radio] { night.haul(prop) }
  expect suggested_scene(night) == [:moon, :radio, :teapot]
}

test "it's too late once a dread is stirred" { expect suggested_scene(play(:nell, [[]])) is none }

test "it's too late once the last role that suits a needed prop has gone by" {
  expect suggested_scene(play(:nell, [[:wardrobe], [:teapot]])) is none
}

test "the prompter rescues a careless start, which leaves no move to spare" {
  var night = play(:juno, [[:moon], [:bicycle, :trumpet, :overcoat]])
  follow_prompter(edit night)
  expect morning.after(night).outcome == :breakthrough
}
