import random
import ../plain_game { PlainGame, all_stagings }
import ./helpers { play, play_scene }

// Each night follows a winning route up to one dream, and is careless from there on.
test "the marked dream is the first after which the plain game can find no win" {
  set_time_limit(120s)
  (at, first_careless) = (each(0..18), each(0..4))
  var night = Night(all_stagings[at]), game = PlainGame(all_stagings[at])
  var rng = random.new(4 * at + first_careless), expected = List<Blame?>()
  route = game.cheapest_win() else panic("it can't be won")
  for index in 0..4 {
    if index < first_careless {
      game.onstage = route.scenes[index]
    } else {
      for _ in 0..4 { game.haul(Prop.all[rng.below(Prop.all.size)]) }
    }

    play_scene(edit night, game.onstage)
    game.play_dream()
    is_lost_here = expected.all(blame => blame is none) and game.cheapest_win() is none
    blame = if game.stirred.any(prop => game.is_dread(prop)) {
      Blame.stirred_dread
    } else {
      :left_no_way
    }

    expected.push(if is_lost_here { some(blame) } else { none })
  }

  expect report_on(night).map(dream => dream.blame) == expected
}

test "a night can be lost in its last dream, and a dread that comes too late isn't blamed" {
  unfinished = play(:nell, [[:wardrobe], [], [:trumpet], []])
  expect report_on(unfinished).map(dream => dream.blame) == [none, none, none, :left_no_way]
  hopeless = play(:nell, [[:wardrobe], [:teapot], [:drum], []])
  expect hopeless.stirred() == [:drum]
  expect report_on(hopeless).map(dream => dream.blame) == [none, :left_no_way, none, none]
}
