import random
import ../plain_game { all_stagings, every_scene, hauls_between }
import ../story/sleepers { Sleeper }
import ./helpers { play, play_scene }
import ./morning

fn follow_prompter(edit night: Night) {
  while night.phase != :awake {
    scene = suggested_scene(night) else panic("the prompter gave up")
    play_scene(edit night, scene)
  }
}

test "following the prompter brings every staging to a breakthrough" {
  for staging in all_stagings {
    var night = Night(staging)
    follow_prompter(edit night)
    expect morning.after(night).outcome == :breakthrough
  }
}

test "the prompter keeps a scene that will do, and otherwise changes as little as it can" {
  var night = Night(Staging(:nell, 1))
  expect suggested_scene(night) == [:teapot]
  for prop in [Prop.wardrobe, :moon, :radio] { night.haul(prop) }
  expect suggested_scene(night) == [:moon, :radio, :teapot]
}

test "it's too late once a dread is stirred" { expect suggested_scene(play(:nell, [[]])) is none }

test "it's too late once the last role that suits a needed prop has gone by" {
  expect suggested_scene(play(:nell, [[:wardrobe], [:teapot]])) is none
}

test "the prompter rescues a careless start, which leaves no move to spare" {
  var night = play(:juno, [[:moon], [:bicycle, :trumpet, :overcoat]])
  follow_prompter(edit night)
  expect morning.after(night).outcome == :breakthrough
}

// Tries every scene that the crew could set, without the search's bits or its list of scenes. A
// scene is hopeful if it brings the breakthrough, or the prompter still has advice after it.
fn hopeful_scenes(night: Night) -> List<List<Prop>> {
  every_scene().filter(scene => {
    if hauls_between(night.stage.props, scene) > 3 { return false }
    if night.staging().jammed() is some(jammed) and not scene.has(jammed) { return false }
    var later = copy night
    play_scene(edit later, scene)
    if later.phase == :awake { return morning.after(later).outcome == :breakthrough }
    suggested_scene(later) is not none
  })
}

fn expect_sound_advice(staging: Staging, seed: Size) {
  var night = Night(staging), rng = random.new(seed)
  while night.phase != :awake {
    hopeful = hopeful_scenes(night)
    var meddled = copy night
    for _ in 0..rng.below(4) {
      meddled.haul(Prop.all[rng.below(Prop.all.size)]) catch _ {}
    }

    advice = suggested_scene(meddled)
    expect (advice is none) == hopeful.is_empty()
    if advice is some(scene) {
      expect hopeful.has(scene)
      expect hauls_between(meddled.stage.props, scene)
        == hopeful.map(other => hauls_between(meddled.stage.props, other)).min()
    }

    // Careless play soon loses, so most changes keep the night alive.
    is_careless = hopeful.is_empty() or rng.below(4) == 0
    play_scene(
      edit night,
      if is_careless { meddled.stage.props } else { hopeful[rng.below(hopeful.size)] },
    )
  }
}

test "the prompter names the nearest hopeful scene, and gives up only if there's none" {
  set_time_limit(120s)
  expect_sound_advice(Staging(each(Sleeper.nell, Sleeper.otto, Sleeper.juno), 1), each(0..8))
}

test "its advice is as sound in every staging, with that one's order and jam" {
  set_time_limit(120s)
  at = each(0..18)
  expect_sound_advice(all_stagings[at], 8 + at)
}
