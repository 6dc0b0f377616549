// What is kept between visits, and what becomes of a save that is old or damaged.
import test_tabs { BrowserTab, css, open_tab }
import ../story/sleepers { Sleeper }
import ./helpers {
  damage_notice, lobby_with, open_nell, play, progress_shown, pull_curtain, read_save, result_shown,
  two_nights_and_a_best, write_save,
}

with test_tabs

test "each sleeper's night is kept, through a visit to another and a reload" {
  tab = open_tab("/")
  tab.click("Begin Nell's night")
  play(tab, [["wardrobe off"]])
  tab.click("Haul the moon on")
  tab.click("Stagehands of the Night")
  tab.click("Begin Otto's night")
  expect tab.texts(css(".tile.onstage b")) == ["Teapot", "Overcoat", "Suitcase"]
  tab.back()
  tab.reload()
  tab.click("Go on with Nell's night")
  expect tab.is_visible("Dream 2 of 4") and tab.is_visible("2 moves left")
  expect tab.texts(css(".tile.onstage b")) == ["Teapot", "Moon"]
}

// The page wrote these two before it had stagings.
const old_second_dream = `{"nights":[["nell",{"sleeper":"nell","phase":"dreaming",`
  + `"stage":{"leftovers":["teapot","rowboat"],"props":["teapot","rowboat"],"moved":[]},`
  + `"scenes":[["teapot","rowboat"],["teapot","rowboat"]]}]],"mornings":[]}`

const old_breakthrough = `{"nights":[["nell",{"sleeper":"nell","phase":"awake",`
  + `"stage":{"leftovers":["teapot","rowboat","trumpet"],"props":["teapot","rowboat","trumpet"],`
  + `"moved":[]},"scenes":[["teapot","rowboat"],["teapot","rowboat"],`
  + `["teapot","rowboat","trumpet"],["teapot","rowboat","trumpet"]]}]],`
  + `"mornings":[["nell","breakthrough"]]}`

test "a night from before the stagings goes on as the first, with the moves that it had taken" {
  tab = lobby_with(old_second_dream)
  tab.visit("/?sleeper=nell")
  expect tab.is_visible("Staging 1") and tab.is_visible("Dream 2 of 4")
  expect tab.is_visible("Change the scene") and not tab.is_visible(damage_notice)
  expect tab.texts(css(".running-total")) == ["2 so far · par 3"]
  pull_curtain(tab)
  play(tab, [["trumpet on"], []])
  tab.reload()
  expect result_shown(tab) == "Her name on the drawing | 3 | 3 | 3 ★"
}

test "a breakthrough from before the stagings keeps its morning and album, and has no best yet" {
  tab = lobby_with(old_breakthrough)
  expect progress_shown(tab).is_empty()
  tab.click("See Nell's morning")
  expect result_shown(tab) == "Her name on the drawing | 3 | 3 | None yet"
  expect tab.count(css(".album .seen")) == 1 and not tab.is_visible(damage_notice)
}

test "a save that breaks the rules is set aside" {
  tab = open_nell()
  tab.click("Haul the moon on")
  write_save(tab, read_save(tab).replace(`"moved":["moon"]`, `"moved":[]`))
  tab.reload()
  expect tab.texts(css(".tile.onstage b")) == ["Teapot", "Wardrobe"]
}

test "damage to Otto's night doesn't cost Nell's night or her album" {
  tab = open_nell(pulls: 8)
  tab.visit("/?sleeper=otto")
  tab.click("Haul the moon on")
  write_save(tab, read_save(tab).replace(`"moved":["moon"]`, `"moved":[]`))
  tab.reload()
  tab.click("Haul the drum on")
  tab.visit("/?sleeper=nell")
  expect tab.texts(css(".morning h2, .album .seen b"))
    == ["It's only a bridge", "It's only a bridge"]
}

// A save with a night begun and a morning seen for each sleeper, as its three nights and then its
// three mornings.
fn parts_of_a_save() -> List<Text> {
  night = `["WHO",{"sleeper":"WHO","phase":"changing",`
    + `"stage":{"leftovers":["moon"],"props":["moon"],"moved":[]},"scenes":[["moon"]]}]`
  morning = `["WHO",{"led_by":"dread"}]`
  Sleeper.all.map(sleeper => night.replace("WHO", sleeper.name))
    + Sleeper.all.map(sleeper => morning.replace("WHO", sleeper.name))
}

fn save_of(parts: [Text]) -> Text {
  `{"nights":[` + parts[..3].join(",") + `],"mornings":[` + parts[3..].join(",") + "]}"
}

// Whether the lobby shows each of those six parts.
fn parts_kept(lobby: BrowserTab) -> List<Bool> {
  lobby.texts(css(".sleepers a.button")).map(link => link.starts_with("Go on"))
    + lobby.texts(css(".record")).map(record => record.contains("1 of 6"))
}

test "a sound save is read whole, with no notice" {
  tab = lobby_with(save_of(parts_of_a_save()))
  expect parts_kept(tab) == List.filled(6, true) and not tab.is_visible(damage_notice)
}

test "damage to any night or morning costs just that one, and the player is told" {
  set_time_limit(120s)
  var parts = parts_of_a_save()
  damaged = each(0..6)
  part = parts[damaged]
  parts[damaged] = each(
    part.replace("moon", "sun").replace("dread", "glee"),
    part.replace(Sleeper.all[damaged % 3].name, "macbeth"),
    "[{part}]",
    "null",
  )

  tab = lobby_with(save_of(parts))
  expect parts_kept(tab) == List.filled_by(6, at => at != damaged)
  expect tab.is_visible(damage_notice)
}

test "the nights outlast the loss of the whole album, and the album that of the nights" {
  lost = each("nights", "mornings")
  tab = lobby_with(save_of(parts_of_a_save()).replace(lost, "noons"))
  expect parts_kept(tab) == List.filled_by(6, at => (at < 3) != (lost == "nights"))
  expect tab.is_visible(damage_notice)
}

test "the player is told of a save that can't be read at all" {
  tab = lobby_with(save_of(parts_of_a_save()).first_bytes(200))
  expect parts_kept(tab) == List.filled(6, false) and tab.is_visible(damage_notice)
}

test "the next save mends a damaged one, and keeps a copy of what it replaced" {
  damaged = save_of(parts_of_a_save()).replace("juno", "macbeth")
  tab = lobby_with(damaged)
  tab.click("Go on with Nell's night")
  tab.click("Haul the moon off")
  tab.reload()
  expect tab.is_visible("2 moves left") and not tab.is_visible(damage_notice)
  expect tab.stored(:local, "stagehands.replaced") == damaged
}

test "a night without its jammed prop is lost, and its best, the album and other nights are kept" {
  tab = lobby_with(two_nights_and_a_best().replace(`"overcoat",`, ""))
  expect progress_shown(tab) == ["nell 3: Best 5 ★", "otto 3: under way"]
  expect tab.is_visible(damage_notice) and tab.texts(css(".record"))[0].contains("1 of 6")
}

test "damage to a best costs just that best, and the player is told" {
  set_time_limit(120s)
  save = two_nights_and_a_best()
  sound = `[{"sleeper":"otto","number":3},9]`
  damaged = ["-9", "9.5", `"nine"`, "null"].map(best => sound.replace("9", best))
  for entry in damaged + [sound.replace("3", "7"), "null"] {
    tab = lobby_with(save.replace(`"bests":[`, `"bests":[` + entry + ","))
    expect progress_shown(tab) == ["nell 3: Best 5 ★ under way", "otto 3: under way"]
    expect tab.is_visible(damage_notice) and tab.texts(css(".record"))[0].contains("1 of 6")
    tab.close()
  }
}

test "the nights outlast the loss of every best, and everything that of the save's version" {
  save = two_nights_and_a_best()
  tab = lobby_with(save.replace("bests", "worsts"))
  expect progress_shown(tab) == ["nell 3: under way", "otto 3: under way"]
  expect tab.is_visible(damage_notice)
  expect progress_shown(lobby_with(save.replace("version", "verse")))
    == ["nell 3: Best 5 ★ under way", "otto 3: under way"]
}
