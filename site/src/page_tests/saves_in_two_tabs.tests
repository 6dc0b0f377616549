// Tabs share one save, and one that has missed a change must not undo it.
import test_tabs { BrowserTab, css, open_tab }
import ./helpers {
  open_nell, progress_shown, pull_curtain, read_save, two_nights_and_a_best, write_save,
}

with test_tabs

test "two tabs share one crew, and don't get six moves" {
  (first, second) = (open_nell(), open_nell())
  first.click("Haul the wardrobe off")
  second.click("Haul the moon on")
  first.click("Haul the drum on")
  second.click("Haul the radio on")
  expect first.texts(css(".tile.onstage b")) == ["Teapot", "Moon", "Drum"]
  expect second.texts(css(".tile.onstage b")) == ["Teapot", "Moon", "Drum"]
}

// Gives the tab another's save without telling it, as happens to one that's frozen.
fn miss_save(tab: BrowserTab, other: BrowserTab) {
  write_save(tab, read_save(other), is_heard: false)
}

test "an old morning's button doesn't throw away the night that another tab has begun" {
  tab = open_nell(pulls: 8)
  miss_save(tab, open_nell(pulls: 4, browser: "other"))
  tab.click("Play this night again")
  tab.reload()
  expect tab.is_visible("Dream 3 of 4")
}

test "ending an old dream doesn't raise the curtain on the scene that another tab is setting" {
  tab = open_nell(pulls: 1)
  miss_save(tab, open_nell(pulls: 4, browser: "other"))
  tab.click("Change the scene")
  tab.reload()
  expect tab.is_visible("Dream 3 of 4") and tab.is_visible("Raise the curtain")
}

const caught_up = "This night has changed in another tab. Here's where it stands now."

// Each control, with how many pulls of the curtain it takes to reach a screen that has it.
const controls: List<(Int, Text)> = [
  (0, "Haul the wardrobe off"), (0, "Raise the curtain"), (0, "Start the night over"),
  (1, "Change the scene"), (7, "Let Nell wake"), (8, "Play this night again"),
]

test "in a tab that's behind, every control just catches up, and says so" {
  set_time_limit(120s)
  (pulls, control) = controls[each(0..6)]
  (tab, other) = (open_nell(pulls: pulls), open_nell(pulls: each(2, 3), browser: "other"))
  miss_save(tab, other)
  tab.click(control)
  if control == "Start the night over" { tab.click("Start over") }
  expect read_save(tab) == read_save(other)
  expect tab.texts(css("main")) == other.texts(css("main"))
  expect tab.is_visible(caught_up)
}

test "in a tab that's behind, Send on just catches up too, and leaves its sheet open" {
  (tab, other) = (open_nell(), open_nell(browser: "other"))
  tab.click("Inspect The Boss: Wardrobe 10/10")
  other.click("Haul the wardrobe off")
  miss_save(tab, other)
  tab.click("Send on the rowboat")
  expect read_save(tab) == read_save(other)
  expect tab.is_visible(caught_up) and tab.texts(css(".candidate"))[0] == "Teapot"
}

test "a tab that's only behind on another sleeper plays on, and keeps that night too" {
  (tab, otto) = (open_nell(), open_tab("/?sleeper=otto", browser: "other"))
  pull_curtain(otto)
  miss_save(tab, otto)
  tab.click("Haul the moon on")
  expect tab.is_visible("2 moves left") and not tab.is_visible(caught_up)
  tab.visit("/?sleeper=otto")
  expect tab.is_visible("Change the scene")
}

test "a tab that missed another's saves plays on, and keeps that one's nights and best" {
  tab = open_tab("/?sleeper=nell&staging=2")
  write_save(tab, two_nights_and_a_best(), is_heard: false)
  tab.click("Haul the moon off")
  tab.visit("/")
  expect progress_shown(tab)
    == ["nell 2: under way", "nell 3: Best 5 ★ under way", "otto 3: under way"]
}
