// When the page scrolls by itself. What it does for unsaved play is in saves_that_fail.tests.
import test_tabs { BrowserTab, css, wait }
import ./helpers {
  lies_within, open_in_window, open_nell, pull_curtain, read_save, window_of, write_save,
}

with test_tabs

test "on a phone that's held sideways, each of Nell's dreams opens with its cast in sight" {
  set_time_limit(120s)
  size = each((844, 390), (740, 360), (667, 375))
  tab = open_in_window("/?sleeper=nell", size)
  tab.tap("Haul the wardrobe off")
  for cue in ["Change the scene", "Change the scene", "Change the scene", "Let Nell wake"] {
    pull_curtain(tab)
    for target in [css(".scene"), css(".actor[data-prop=teapot]"), cue] {
      expect lies_within(tab.bounding_box(target), window_of(size))
    }

    expect not tab.bounding_box(css(".scene")).overlaps(tab.bounding_box(css(".cues")))
    pull_curtain(tab)
  }
}

// Phones held either way, tablets and laptops.
const windows: List<(Int, Int)> = [
  (320, 480), (320, 568), (390, 664), (568, 320), (667, 300), (740, 360), (932, 430), (768, 1024),
  (1024, 600), (1152, 560), (1280, 720),
]

fn expect_dream_in_sight(tab: BrowserTab, size: (Int, Int)) {
  stage = tab.bounding_box(css(".scene.dreaming"))
  expect lies_within(stage, window_of(size))
  expect lies_within(tab.bounding_box(css("#curtain")), window_of(size))
  expect not stage.overlaps(tab.bounding_box(css(".cues")))

  // Shrinking the stage to nothing would meet those too.
  expect stage.width > 0.85 * F64(size.0) or stage.height > 0.5 * F64(size.1)
}

test "in any window, and wherever it was scrolled, a dream opens with the whole stage in sight" {
  set_time_limit(120s)
  size = windows[each(0..windows.size)]
  tab = open_in_window("/?sleeper=juno", size)
  for scrolled in [0.0, 150.0, 400.0, 3000.0] {
    tab.scroll_by(css("nav"), 0.0, scrolled)
    pull_curtain(tab)
    expect_dream_in_sight(tab, size)
    pull_curtain(tab)
  }
}

test "so does a dream that the player comes back to" {
  set_time_limit(120s)
  size = windows[each(0..windows.size)]
  tab = open_in_window("/?sleeper=juno", size)
  pull_curtain(tab)
  tab.tap("Stagehands of the Night")
  tab.tap("Go on with Juno's night")
  wait(1s)
  expect_dream_in_sight(tab, size)
  tab.reload()
  wait(1s)
  expect_dream_in_sight(tab, size)
}

// On this phone, the dream's title is out of sight from the foot of the page.
const phone = (390, 664)

fn scroll_to_foot(tab: BrowserTab) { tab.scroll_by(css("nav"), 0.0, 3000.0) }

fn is_title_in_sight(tab: BrowserTab) -> Bool {
  lies_within(tab.bounding_box(css(".show h2")), window_of(phone))
}

test "each pull of the curtain goes back to the dream's title, and the last to the morning's picture" {
  set_time_limit(120s)
  tab = open_in_window("/?sleeper=nell", phone)
  for _ in 0..7 {
    scroll_to_foot(tab)
    expect not is_title_in_sight(tab)
    pull_curtain(tab)
    expect is_title_in_sight(tab)
  }

  scroll_to_foot(tab)
  pull_curtain(tab)
  expect lies_within(tab.bounding_box(css(".bedroom")), window_of(phone))
}

test "so does a pull that only catches up with another tab" {
  set_time_limit(120s)
  tab = open_in_window("/?sleeper=nell", phone)
  if each(true, false) { pull_curtain(tab) }
  write_save(tab, read_save(open_nell(pulls: each(2, 3), browser: "other")), is_heard: false)
  scroll_to_foot(tab)
  pull_curtain(tab)
  expect tab.is_visible("Dream 2 of 4") and is_title_in_sight(tab)
}

test "a dream that another tab opens is scrolled to, but not the scene change after it" {
  set_time_limit(120s)
  tab = open_in_window("/?sleeper=nell", phone)
  for (pulls, cue) in [(1, "Change the scene"), (2, "Raise the curtain")] {
    scroll_to_foot(tab)
    write_save(tab, read_save(open_nell(pulls: pulls, browser: "other {pulls}")))
    expect tab.is_visible(cue) and is_title_in_sight(tab) == (pulls == 1)
  }
}
