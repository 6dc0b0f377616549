import ../plain_game { PlainGame }

// The first release wrote this, with a night in each phase. Claims on the saved types are tested as
// a save is read, so one that's too strict would lose a player's nights.
const first_save = `{"nights":[["nell",{"sleeper":"nell","phase":"awake",`
  + `"stage":{"leftovers":["teapot"],"props":["teapot"],"moved":[]},`
  + `"scenes":[["teapot"],["teapot"],["teapot"],["teapot"]]}],`
  + `["otto",{"sleeper":"otto","phase":"dreaming",`
  + `"stage":{"leftovers":["overcoat","suitcase","teapot"],"props":["overcoat","suitcase"],`
  + `"moved":["teapot"]},"scenes":[["overcoat","suitcase"]]}],`
  + `["juno",{"sleeper":"juno","phase":"changing",`
  + `"stage":{"leftovers":["bicycle","drum","trumpet"],`
  + `"props":["drum","trumpet","bicycle","radio"],"moved":["radio"]},`
  + `"scenes":[["bicycle","drum","trumpet"]]}]],"mornings":[["nell",{"led_by":"comfort"}]]}`

test "a save from the first release can still be read" {
  book = json.decode<Logbook>(first_save)
  expect Sleeper.all.map(sleeper => book.night_of(sleeper).phase) == [:awake, :dreaming, :changing]
  expect book.night_of(:juno).stage.props == [:drum, :trumpet, :bicycle, :radio]
  expect book.has_seen(:nell, :led_by(:comfort))
}

test "a save is refused if it files a night under the wrong sleeper" {
  misfiled = first_save.replace(`"sleeper":"juno"`, `"sleeper":"otto"`)
  expect json.try_decode<Logbook>(misfiled) is none
}

test "salvaging leaves out a misfiled night, and keeps that of the sleeper whom it names" {
  misfiled = first_save.replace(`"sleeper":"juno"`, `"sleeper":"otto"`)
  book = salvage(misfiled) else panic("nothing was salvaged")
  expect book.night_of(:juno) == Night(Staging(:juno, 1))
  expect book.night_of(:otto) == json.decode<Logbook>(first_save).night_of(:otto)
}

// A turn in one head: perhaps a fresh start, then some hauls, and then some dreams.
type DreamCount = Int where 0 <= it <= 4
data Turn { sleeper: Sleeper, starts_over: Bool, hauls: List<Prop>, dreams: DreamCount }

fn reload(edit book: Logbook) { book = json.decode<Logbook>(json.encode(book)) }

test "a logbook that's saved after every step agrees with three plain games" (turns: List<Turn>) {
  var book = Logbook()
  var games = Sleeper.all.map(sleeper => PlainGame(Staging(sleeper, 1)))
  var album = Set<(Sleeper, Outcome)>()
  for turn in turns {
    sleeper = turn.sleeper
    edit game = games[Int(sleeper)]
    if turn.starts_over or game.scenes.size == 4 {
      book.start_over(book.night_of(sleeper))
      game = PlainGame(Staging(sleeper, 1))
    }

    for prop in turn.hauls {
      // A refusal is fair only if the plain game leaves the prop alone too.
      book.haul(book.night_of(sleeper), prop) catch _ {}
      reload(edit book)
      game.haul(prop)
    }

    for _ in 0..min(turn.dreams, 4 - game.scenes.size) {
      for _ in 0..2 {
        book.pull_curtain(book.night_of(sleeper))
        reload(edit book)
      }

      game.play_dream()
    }

    if game.scenes.size == 4 {
      expect morning.after(book.night_of(sleeper)) == game.wake()
      album.add((sleeper, game.wake().outcome))
    }

    for plain in games { expect_same(book, plain, album) }
  }
}

fn expect_same(book: Logbook, game: PlainGame, album: Set<(Sleeper, Outcome)>) {
  night = book.night_of(game.sleeper)
  expect Set.of(night.stage.props) == Set.of(game.onstage)
  expect night.stage.moves_left() == 3 - game.moves_for(game.onstage)
  expect night.stirred() == game.stirred
  expect book.mornings_seen(game.sleeper)
    == morning.outcomes.count(outcome => album.has((game.sleeper, outcome)))
}
