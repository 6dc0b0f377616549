import test_tabs { BrowserTab, css, open_tab }
import ./helpers { open_nell, pull_curtain, read_save, write_save }

with test_tabs

// Gives the tab another's save without telling it, as happens to one that's frozen.
fn miss_save(tab: BrowserTab, other: BrowserTab) {
  write_save(tab, read_save(other), is_heard: false)
}

test "an old morning's button doesn't throw away the night that another tab has begun" {
  tab = open_nell(pulls: 8)
  miss_save(tab, open_nell(pulls: 4, browser: "other"))
  tab.click("Play this night again")
  tab.reload()
  expect tab.is_visible("Dream 3 of 4")
}

test "ending an old dream doesn't raise the curtain on the scene that another tab is setting" {
  tab = open_nell(pulls: 1)
  miss_save(tab, open_nell(pulls: 4, browser: "other"))
  tab.click("Change the scene")
  tab.reload()
  expect tab.is_visible("Dream 3 of 4") and tab.is_visible("Raise the curtain")
}

const caught_up = "This night has changed in another tab. Here's where it stands now."

// Each control, with how many pulls of the curtain it takes to reach a screen that has it.
const controls: List<(Int, Text)> = [
  (0, "Haul the wardrobe off"), (0, "Raise the curtain"), (0, "Start the night over"),
  (1, "Change the scene"), (7, "Let Nell wake"), (8, "Play this night again"),
]

test "in a tab that's behind, every control just catches up, and says so" {
  set_time_limit(120s)
  (pulls, control) = controls[each(0..6)]
  (tab, other) = (open_nell(pulls: pulls), open_nell(pulls: each(2, 3), browser: "other"))
  miss_save(tab, other)
  tab.click(control)
  if control == "Start the night over" { tab.click("Start over") }
  expect read_save(tab) == read_save(other)
  expect tab.texts(css("main")) == other.texts(css("main"))
  expect tab.is_visible(caught_up)
}

test "in a tab that's behind, Send on just catches up too, and leaves its sheet open" {
  (tab, other) = (open_nell(), open_nell(browser: "other"))
  tab.click("Inspect The Boss: Wardrobe 10/10")
  other.click("Haul the wardrobe off")
  miss_save(tab, other)
  tab.click("Send on the rowboat")
  expect read_save(tab) == read_save(other)
  expect tab.is_visible(caught_up) and tab.texts(css(".candidate"))[0] == "Teapot"
}

test "with no room to save, an understudy still goes on whole" {
  tab = open_nell()
  tab.set_storage_full(true)
  tab.click("Inspect The Boss: Wardrobe 10/10")
  tab.click("Send on the rowboat")
  expect tab.texts(css(".tile.onstage b")) == ["Teapot", "Rowboat"]
  expect tab.screen().contains("couldn't be saved")
}

test "a tab that's only behind on another sleeper plays on, and keeps that night too" {
  (tab, otto) = (open_nell(), open_tab("/?sleeper=otto", browser: "other"))
  pull_curtain(otto)
  miss_save(tab, otto)
  tab.click("Haul the moon on")
  expect tab.is_visible("2 moves left") and not tab.is_visible(caught_up)
  tab.visit("/?sleeper=otto")
  expect tab.is_visible("Change the scene")
}

test "with no room to save, the page says so, and a night can still be played" {
  tab = open_nell(pulls: 1)
  tab.set_storage_full(true)
  for _ in 0..7 { pull_curtain(tab) }
  expect tab.screen().contains("couldn't be saved")
  expect tab.texts(css(".morning h2")) == ["It's only a bridge"]
}

test "a tab that couldn't save plays on, and doesn't undo another's save" {
  (tab, otto) = (open_nell(), open_tab("/?sleeper=otto"))
  tab.set_storage_full(true)
  pull_curtain(tab)
  tab.set_storage_full(false)
  otto.click("Haul the moon on")
  pull_curtain(tab)
  expect tab.is_visible("Dream 2 of 4") and tab.screen().contains("couldn't be saved")
  otto.reload()
  expect otto.is_visible("2 moves left")
}
