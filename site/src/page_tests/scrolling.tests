// A dream is the picture that the player has worked for, so nothing may hide it as it opens.
import test_tabs { BrowserTab, css, wait }
import ./helpers { lies_within, open_in_window, pull_curtain, window_of }

with test_tabs

test "on a phone that's held sideways, each of Nell's dreams opens with its cast in sight" {
  set_time_limit(120s)
  size = each((844, 390), (740, 360), (667, 375))
  tab = open_in_window("/?sleeper=nell", size)
  tab.tap("Haul the wardrobe off")
  for cue in ["Change the scene", "Change the scene", "Change the scene", "Let Nell wake"] {
    pull_curtain(tab)
    for target in [css(".scene"), css(".actor[data-prop=teapot]"), cue] {
      expect lies_within(tab.bounding_box(target), window_of(size))
    }

    expect not tab.bounding_box(css(".scene")).overlaps(tab.bounding_box(css(".cues")))
    pull_curtain(tab)
  }
}

// Phones held either way, tablets and laptops.
const windows: List<(Int, Int)> = [
  (320, 480), (320, 568), (390, 664), (568, 320), (667, 300), (740, 360), (932, 430), (768, 1024),
  (1024, 600), (1152, 560), (1280, 720),
]

fn expect_dream_in_sight(tab: BrowserTab, size: (Int, Int)) {
  stage = tab.bounding_box(css(".scene.dreaming"))
  expect lies_within(stage, window_of(size))
  expect lies_within(tab.bounding_box(css("#curtain")), window_of(size))
  expect not stage.overlaps(tab.bounding_box(css(".cues")))

  // Shrinking the stage to nothing would meet those too.
  expect stage.width > 0.85 * F64(size.0) or stage.height > 0.5 * F64(size.1)
}

test "in any window, and wherever it was scrolled, a dream opens with the whole stage in sight" {
  set_time_limit(120s)
  size = windows[each(0..windows.size)]
  tab = open_in_window("/?sleeper=juno", size)
  for scrolled in [0.0, 150.0, 400.0, 3000.0] {
    tab.scroll_by(css("nav"), 0.0, scrolled)
    pull_curtain(tab)
    expect_dream_in_sight(tab, size)
    pull_curtain(tab)
  }
}

test "so does a dream that the player comes back to" {
  set_time_limit(120s)
  size = windows[each(0..windows.size)]
  tab = open_in_window("/?sleeper=juno", size)
  pull_curtain(tab)
  tab.tap("Stagehands of the Night")
  tab.tap("Go on with Juno's night")
  wait(1s)
  expect_dream_in_sight(tab, size)
  tab.reload()
  wait(1s)
  expect_dream_in_sight(tab, size)
}
