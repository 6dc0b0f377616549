import ../plain_game { PlainGame, all_stagings, every_scene }
import ../rules/helpers { play_scene }
import ../rules/morning
import ../rules/night { Night, stirred_by }

test "every staging can be won in exactly its par, and in no fewer moves" {
  set_time_limit(120s)
  staging = all_stagings[each(0..18)]
  route = PlainGame(staging).cheapest_win() else panic("it can't be won")
  expect route.moves == staging.par()

  var played = Night(staging)
  for scene in route.scenes { play_scene(edit played, scene) }
  expect morning.after(played).outcome == :breakthrough and played.moves() == staging.par()
}

// Without this, the real game could have a cheaper win that the plain one doesn't.
test "every scene stirs the same memories as in the plain game, in every dream" {
  staging = Staging(each(Sleeper.nell, Sleeper.otto, Sleeper.juno), 1)
  (game, index) = (PlainGame(staging), each(0..4))
  for scene in every_scene() {
    expect stirred_by(staging.dream(index).roles, scene, staging.sleeper)
      == PlainGame { ..game, onstage: scene }.convincing(index)
  }
}
