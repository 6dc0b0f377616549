import test_tabs { BrowserTab, css, open_tab }
import ./helpers { damage_notice, lobby_with, open_nell, pull_curtain, read_save, write_save }
import ../story/sleepers { Sleeper }

with test_tabs

// Gives the tab another's save without telling it, as happens to one that's frozen.
fn miss_save(tab: BrowserTab, other: BrowserTab) {
  write_save(tab, read_save(other), is_heard: false)
}

test "an old morning's button doesn't throw away the night that another tab has begun" {
  tab = open_nell(pulls: 8)
  miss_save(tab, open_nell(pulls: 4, browser: "other"))
  tab.click("Play this night again")
  tab.reload()
  expect tab.is_visible("Dream 3 of 4")
}

test "ending an old dream doesn't raise the curtain on the scene that another tab is setting" {
  tab = open_nell(pulls: 1)
  miss_save(tab, open_nell(pulls: 4, browser: "other"))
  tab.click("Change the scene")
  tab.reload()
  expect tab.is_visible("Dream 3 of 4") and tab.is_visible("Raise the curtain")
}

const caught_up = "This night has changed in another tab. Here's where it stands now."

// Each control, with how many pulls of the curtain it takes to reach a screen that has it.
const controls: List<(Int, Text)> = [
  (0, "Haul the wardrobe off"), (0, "Raise the curtain"), (0, "Start the night over"),
  (1, "Change the scene"), (7, "Let Nell wake"), (8, "Play this night again"),
]

test "in a tab that's behind, every control just catches up, and says so" {
  set_time_limit(120s)
  (pulls, control) = controls[each(0..6)]
  (tab, other) = (open_nell(pulls: pulls), open_nell(pulls: each(2, 3), browser: "other"))
  miss_save(tab, other)
  tab.click(control)
  if control == "Start the night over" { tab.click("Start over") }
  expect read_save(tab) == read_save(other)
  expect tab.texts(css("main")) == other.texts(css("main"))
  expect tab.is_visible(caught_up)
}

test "in a tab that's behind, Send on just catches up too, and leaves its sheet open" {
  (tab, other) = (open_nell(), open_nell(browser: "other"))
  tab.click("Inspect The Boss: Wardrobe 10/10")
  other.click("Haul the wardrobe off")
  miss_save(tab, other)
  tab.click("Send on the rowboat")
  expect read_save(tab) == read_save(other)
  expect tab.is_visible(caught_up) and tab.texts(css(".candidate"))[0] == "Teapot"
}

test "with no room to save, an understudy still goes on whole" {
  tab = open_nell()
  tab.set_storage_full(true)
  tab.click("Inspect The Boss: Wardrobe 10/10")
  tab.click("Send on the rowboat")
  expect tab.texts(css(".tile.onstage b")) == ["Teapot", "Rowboat"]
  expect tab.screen().contains("couldn't be saved")
}

test "a tab that's only behind on another sleeper plays on, and keeps that night too" {
  (tab, otto) = (open_nell(), open_tab("/?sleeper=otto", browser: "other"))
  pull_curtain(otto)
  miss_save(tab, otto)
  tab.click("Haul the moon on")
  expect tab.is_visible("2 moves left") and not tab.is_visible(caught_up)
  tab.visit("/?sleeper=otto")
  expect tab.is_visible("Change the scene")
}

test "with no room to save, the page says so, and a night can still be played" {
  tab = open_nell(pulls: 1)
  tab.set_storage_full(true)
  for _ in 0..7 { pull_curtain(tab) }
  expect tab.screen().contains("couldn't be saved")
  expect tab.texts(css(".morning h2")) == ["It's only a bridge"]
}

test "a tab that couldn't save plays on, and doesn't undo another's save" {
  (tab, otto) = (open_nell(), open_tab("/?sleeper=otto"))
  tab.set_storage_full(true)
  pull_curtain(tab)
  tab.set_storage_full(false)
  otto.click("Haul the moon on")
  pull_curtain(tab)
  expect tab.is_visible("Dream 2 of 4") and tab.screen().contains("couldn't be saved")
  otto.reload()
  expect otto.is_visible("2 moves left")
}

test "damage to Otto's night doesn't cost Nell's night or her album" {
  tab = open_nell(pulls: 8)
  tab.visit("/?sleeper=otto")
  tab.click("Haul the moon on")
  write_save(tab, read_save(tab).replace(`"moved":["moon"]`, `"moved":[]`))
  tab.reload()
  tab.click("Haul the drum on")
  tab.visit("/?sleeper=nell")
  expect tab.texts(css(".morning h2, .album .seen b"))
    == ["It's only a bridge", "It's only a bridge"]
}

// A save with a night begun and a morning seen for each sleeper, as its three nights and then its
// three mornings.
fn parts_of_a_save() -> List<Text> {
  night = `["WHO",{"sleeper":"WHO","phase":"changing",`
    + `"stage":{"leftovers":["moon"],"props":["moon"],"moved":[]},"scenes":[["moon"]]}]`
  morning = `["WHO",{"led_by":"dread"}]`
  Sleeper.all.map(sleeper => night.replace("WHO", sleeper.name))
    + Sleeper.all.map(sleeper => morning.replace("WHO", sleeper.name))
}

fn save_of(parts: [Text]) -> Text {
  `{"nights":[` + parts[..3].join(",") + `],"mornings":[` + parts[3..].join(",") + "]}"
}

// Whether the lobby shows each of those six parts.
fn parts_kept(lobby: BrowserTab) -> List<Bool> {
  lobby.texts(css(".sleepers a.button")).map(link => link.starts_with("Go on"))
    + lobby.texts(css(".record")).map(record => record.contains("1 of 6"))
}

test "a sound save is read whole, with no notice" {
  tab = lobby_with(save_of(parts_of_a_save()))
  expect parts_kept(tab) == List.filled(6, true) and not tab.is_visible(damage_notice)
}

test "damage to any night or morning costs just that one, and the player is told" {
  set_time_limit(120s)
  var parts = parts_of_a_save()
  damaged = each(0..6)
  part = parts[damaged]
  parts[damaged] = each(
    part.replace("moon", "sun").replace("dread", "glee"),
    part.replace(Sleeper.all[damaged % 3].name, "macbeth"),
    "[{part}]",
    "null",
  )

  tab = lobby_with(save_of(parts))
  expect parts_kept(tab) == List.filled_by(6, at => at != damaged)
  expect tab.is_visible(damage_notice)
}

test "the nights outlast the loss of the whole album, and the album that of the nights" {
  lost = each("nights", "mornings")
  tab = lobby_with(save_of(parts_of_a_save()).replace(lost, "noons"))
  expect parts_kept(tab) == List.filled_by(6, at => (at < 3) != (lost == "nights"))
  expect tab.is_visible(damage_notice)
}

test "the player is told of a save that can't be read at all" {
  tab = lobby_with(save_of(parts_of_a_save()).first_bytes(200))
  expect parts_kept(tab) == List.filled(6, false) and tab.is_visible(damage_notice)
}

test "the next save mends a damaged one, and keeps a copy of what it replaced" {
  damaged = save_of(parts_of_a_save()).replace("juno", "macbeth")
  tab = lobby_with(damaged)
  tab.click("Go on with Nell's night")
  tab.click("Haul the moon off")
  tab.reload()
  expect tab.is_visible("2 moves left") and not tab.is_visible(damage_notice)
  expect tab.stored(:local, "stagehands.replaced") == damaged
}
