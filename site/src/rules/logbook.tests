// The first release wrote this, with a night in each phase. Claims on the saved types are tested as
// a save is read, so one that's too strict would lose a player's nights.
const first_save = `{"nights":[["nell",{"sleeper":"nell","phase":"awake",`
  + `"stage":{"leftovers":["teapot"],"props":["teapot"],"moved":[]},`
  + `"scenes":[["teapot"],["teapot"],["teapot"],["teapot"]]}],`
  + `["otto",{"sleeper":"otto","phase":"dreaming",`
  + `"stage":{"leftovers":["overcoat","suitcase","teapot"],"props":["overcoat","suitcase"],`
  + `"moved":["teapot"]},"scenes":[["overcoat","suitcase"]]}],`
  + `["juno",{"sleeper":"juno","phase":"changing",`
  + `"stage":{"leftovers":["bicycle","drum","trumpet"],`
  + `"props":["drum","trumpet","bicycle","radio"],"moved":["radio"]},`
  + `"scenes":[["bicycle","drum","trumpet"]]}]],"mornings":[["nell",{"led_by":"comfort"}]]}`

test "a save from the first release can still be read" {
  book = json.decode<Logbook>(first_save)
  expect Sleeper.all.map(sleeper => book.night_of(sleeper).phase) == [:awake, :dreaming, :changing]
  expect book.night_of(:juno).stage.props == [:drum, :trumpet, :bicycle, :radio]
  expect book.has_seen(:nell, :led_by(:comfort))
}

test "a save is refused if it files a night under the wrong sleeper" {
  misfiled = first_save.replace(`"sleeper":"juno"`, `"sleeper":"otto"`)
  expect json.try_decode<Logbook>(misfiled) is none
}
