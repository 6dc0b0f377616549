// In a narrow window the stage and the cues stay put while the rest scrolls, so they can hide
// things.
import test_tabs { BrowserTab, css }
import ./helpers { expect_focus_in_sight, open_in_window, pull_curtain }

with test_tabs

test "tabbing to the first match in a narrow window brings it out from under the cues" {
  tab = open_in_window("/?sleeper=nell", (390, 700), has_touch_screen: false)
  for _ in 0..3 { tab.press("tab") }
  expect tab.is_focused("Inspect The Boss: Wardrobe 10/10")
  expect not tab.bounding_box(css(":focus")).overlaps(tab.bounding_box(css(".cues")))
}

// A phone, a narrow window, a laptop's window at 200%, and the widest that has the cues at its
// foot.
fn open_each_size() -> BrowserTab {
  size = each((390, 700), (730, 760), (640, 400), (1152, 700))
  open_in_window("/?sleeper=nell", size, has_touch_screen: false)
}

test "every control is in sight when it's tabbed to, either way, in a change and in a dream" {
  set_time_limit(120s)
  tab = open_each_size()
  for _ in 0..2 {
    tab.focus("How to play")
    buttons = tab.count(css(".theater button"))
    for key in ["tab", "shift+tab"] {
      for _ in 0..buttons {
        tab.press(key)
        expect_focus_in_sight(tab)
      }
    }

    expect tab.is_focused("How to play")
    pull_curtain(tab)
  }
}

test "a refusal doesn't cover the moves that are left, or the curtain's button" {
  set_time_limit(120s)
  tab = open_each_size()
  for label in ["wardrobe off", "moon on", "drum on", "radio on"] {
    tab.press_in("Haul the {label}", "enter")
  }

  // This scrolls up, since the cues leave the window's foot at the very end of the page.
  tab.focus("How to play")
  expect tab.has_text(css(".toast"), "raise the curtain")
  expect not tab.bounding_box(css(".toast")).overlaps(tab.bounding_box(css(".cues")))
}
