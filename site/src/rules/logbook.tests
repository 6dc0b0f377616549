import ../plain_game { PlainGame, all_stagings }
import ./lookahead { suggested_scene }

// The first release wrote this, with a night in each phase. Claims on the saved types are tested as
// a save is read, so one that's too strict would lose a player's nights.
const first_save = `{"nights":[["nell",{"sleeper":"nell","phase":"awake",`
  + `"stage":{"leftovers":["teapot"],"props":["teapot"],"moved":[]},`
  + `"scenes":[["teapot"],["teapot"],["teapot"],["teapot"]]}],`
  + `["otto",{"sleeper":"otto","phase":"dreaming",`
  + `"stage":{"leftovers":["overcoat","suitcase","teapot"],"props":["overcoat","suitcase"],`
  + `"moved":["teapot"]},"scenes":[["overcoat","suitcase"]]}],`
  + `["juno",{"sleeper":"juno","phase":"changing",`
  + `"stage":{"leftovers":["bicycle","drum","trumpet"],`
  + `"props":["drum","trumpet","bicycle","radio"],"moved":["radio"]},`
  + `"scenes":[["bicycle","drum","trumpet"]]}]],"mornings":[["nell",{"led_by":"comfort"}]]}`

test "a save from the first release can still be read" {
  book = json.decode<Logbook>(first_save)
  expect Sleeper.all.map(sleeper => book.night_of(Staging(sleeper, 1)).phase)
    == [:awake, :dreaming, :changing]
  expect book.night_of(Staging(:juno, 1)).stage.props == [:drum, :trumpet, :bicycle, :radio]
  expect book.has_seen(:nell, :led_by(:comfort))
}

test "a save is refused if it files a night under the wrong sleeper" {
  misfiled = first_save.replace(`"sleeper":"juno"`, `"sleeper":"otto"`)
  expect json.try_decode<Logbook>(misfiled) is none
}

test "salvaging leaves out a misfiled night, and keeps that of the sleeper whom it names" {
  misfiled = first_save.replace(`"sleeper":"juno"`, `"sleeper":"otto"`)
  book = salvage(misfiled) else panic("nothing was salvaged")
  expect book.night_of(Staging(:juno, 1)) == Night(Staging(:juno, 1))
  expect book.night_of(Staging(:otto, 1))
    == json.decode<Logbook>(first_save).night_of(Staging(:otto, 1))
}

test "salvaging leaves out a night that's filed under another of its sleeper's stagings" {
  var book = Logbook()
  (first, third) = (Staging(:nell, 1), Staging(:nell, 3))
  for staging in [first, third] { book.haul(book.night_of(staging), :moon) }
  misfiled = json.encode(book).replace(`"staging_number":3,`, each("", `"staging_number":1,`))
  kept = salvage(misfiled) else panic("nothing was salvaged")
  expect kept.night_of(first) == book.night_of(first) and kept.night_of(third) == Night(third)
}

// A turn in one staging: perhaps a fresh start, then some hauls, and then some dreams. Those
// may be set as the prompter says, since chance alone seldom brings a breakthrough.
type DreamCount = Int where 0 <= it <= 4

data Turn {
  staging: Staging,
  starts_over: Bool,
  hauls: List<Prop>,
  dreams: DreamCount,
  is_prompted: Bool,
}

fn reload(edit book: Logbook) { book = json.decode<Logbook>(json.encode(book)) }

fn haul(edit book: Logbook, staging: Staging, edit game: PlainGame, prop: Prop) {
  // A refusal is fair only if the plain game leaves the prop alone too.
  book.haul(book.night_of(staging), prop) catch _ {}
  reload(edit book)
  game.haul(prop)
}

test "a logbook that's saved after every step agrees with eighteen plain games" (
  turns: List<Turn>,
) {
  var book = Logbook()
  var games = all_stagings.map(staging => PlainGame(staging))
  var album = Set<(Sleeper, Outcome)>()
  var wins = List<(Staging, Int)>()
  for turn in turns {
    staging = turn.staging
    edit game = games[all_stagings.find(staging) else panic("no such staging")]
    if turn.starts_over or game.scenes.size == 4 {
      book.start_over(book.night_of(staging))
      game = PlainGame(staging)
    }

    for prop in turn.hauls { haul(edit book, staging, edit game, prop) }

    for _ in 0..min(turn.dreams, 4 - game.scenes.size) {
      if turn.is_prompted and suggested_scene(book.night_of(staging)) is some(scene) {
        // The hauls so far are taken back first, and props go off before others come on.
        for wanted in [book.night_of(staging).stage.leftovers, scene] {
          hauls = game.onstage.filter(prop => not wanted.has(prop))
            + wanted.filter(prop => not game.onstage.has(prop))
          for prop in hauls { haul(edit book, staging, edit game, prop) }
        }
      }

      for _ in 0..2 {
        book.pull_curtain(book.night_of(staging))
        reload(edit book)
      }

      game.play_dream()
    }

    if game.scenes.size == 4 {
      expect morning.after(book.night_of(staging)) == game.wake()
      album.add((staging.sleeper, game.wake().outcome))
      if game.wake().outcome == :breakthrough { wins.push((staging, game.spent.sum())) }
    }

    for other in all_stagings {
      expect book.best_of(other) == wins.filter(win => win.0 == other).map(win => win.1).min()
    }

    for at, plain in games { expect_same(book, all_stagings[at], plain, album) }
  }
}

fn expect_same(book: Logbook, staging: Staging, game: PlainGame, album: Set<(Sleeper, Outcome)>) {
  night = book.night_of(staging)
  expect Set.of(night.stage.props) == Set.of(game.onstage)
  expect night.stage.moves_left() == 3 - game.moves_for(game.onstage)
  expect night.moves() == game.spent.sum() + game.moves_for(game.onstage)
  expect night.stirred() == game.stirred
  expect book.mornings_seen(game.sleeper)
    == morning.outcomes.count(outcome => album.has((game.sleeper, outcome)))
}
