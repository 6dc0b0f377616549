// In a narrow window the stage and the cues stay put while the rest scrolls, so they can hide
// things.
import test_tabs { BrowserTab, css, wait }
import ./helpers { open_in_window, play, pull_curtain }

with test_tabs

test "tabbing to the first match in a narrow window brings it out from under the cues" {
  tab = open_in_window("/?sleeper=nell", (390, 700), has_touch_screen: false)
  for _ in 0..3 { tab.press("tab") }
  expect tab.is_focused("Inspect The Boss: Wardrobe 10/10")
  expect not tab.bounding_box(css(":focus")).overlaps(tab.bounding_box(css(".cues")))
}

// A phone, a narrow window, a laptop's window at 200%, and the widest that has the cues at its
// foot.
fn open_each_size() -> BrowserTab {
  size = each((390, 700), (730, 760), (640, 400), (1152, 700))
  open_in_window("/?sleeper=nell", size, has_touch_screen: false)
}

fn expect_focus_in_sight(tab: BrowserTab) {
  focus = tab.bounding_box(css(":focus"))
  expect not focus.overlaps(tab.bounding_box(css(".scene")))
  expect not focus.overlaps(tab.bounding_box(css(".cues"))) or tab.is_focused(css("#curtain"))
}

test "every control is in sight when it's tabbed to, either way, in a change and in a dream" {
  set_time_limit(120s)
  tab = open_each_size()
  for _ in 0..2 {
    tab.focus("How to play")
    buttons = tab.count(css(".theater button"))
    for key in ["tab", "shift+tab"] {
      for _ in 0..buttons {
        tab.press(key)
        expect_focus_in_sight(tab)
      }
    }

    expect tab.is_focused("How to play")
    pull_curtain(tab)
  }
}

test "a refusal doesn't cover the moves that are left, or the curtain's button" {
  set_time_limit(120s)
  tab = open_each_size()
  for label in ["wardrobe off", "moon on", "drum on", "radio on"] {
    tab.press_in("Haul the {label}", "enter")
  }

  // This scrolls up, since the cues leave the window's foot at the very end of the page.
  tab.focus("How to play")
  expect tab.has_text(css(".toast"), "raise the curtain")
  expect not tab.bounding_box(css(".toast")).overlaps(tab.bounding_box(css(".cues")))
}

test "the longest total, the report, the lobby and the rules all fit a small phone" {
  set_time_limit(120s)
  tab = open_in_window("/?sleeper=juno&staging=6", (each(320, 360), 640), has_touch_screen: false)
  cues_height = tab.bounding_box(css(".cues")).height
  play(tab, [["wardrobe off", "lighthouse off"], ["overcoat off", "bicycle on", "rowboat on"]])
  play(tab, [["rowboat off", "radio on", "wardrobe on"]])
  for label in ["radio off", "wardrobe off", "teapot on"] { tab.click("Haul the {label}") }
  expect tab.texts(css(".running-total")) == ["11 so far · par 11"]
  expect tab.bounding_box(css(".cues")).height == cues_height
  expect not tab.overflows_horizontally(css("html"))
  play(tab, [[]])
  expect tab.is_visible("The crew's report") and not tab.overflows_horizontally(css("html"))
  tab.click("Choose another sleeper")
  expect tab.is_visible("Par 11 · Best 11") and not tab.overflows_horizontally(css("html"))
  tab.click("How to play")
  expect not tab.overflows_horizontally(css("dialog"))
  expect tab.bounding_box(css("dialog")).height <= 640.0
}

test "every Send on and every reason fits, on a phone that's held either way and on a desktop" {
  set_time_limit(120s)
  tab = open_in_window("/?sleeper=juno", (320, 640), has_touch_screen: false)
  tab.press_in("Inspect The Hall Pass: Trumpet 7/10", "enter")
  for (width, height) in [(1280, 800), (844, 390), (780, 360), (667, 375), (360, 640), (320, 640)] {
    tab.resize(width, height)
    expect not tab.overflows_horizontally(css("html, dialog, div:has(> table)"))
    sheet = tab.bounding_box(css("dialog"))
    for offer in tab.bounding_boxes(css(".send-on, .hitch")) {
      expect sheet.x <= offer.x and offer.x + offer.width <= sheet.x + sheet.width
    }
  }

  tab.click("Send on the candle")
  expect tab.is_focused("Inspect The Hall Pass: Candle 7/10")
  expect_focus_in_sight(tab)
}

test "the second half of a double click on Send on doesn't press what was behind the sheet" {
  set_time_limit(120s)
  tab = open_in_window("/?sleeper=nell", (390, 700), has_touch_screen: false)
  tab.press_in("Inspect The Boss: Wardrobe 10/10", "enter")
  prop = each("Lighthouse", "Suitcase", "Rowboat", "Radio", "Drum")
  tab.double_click("Send on the {prop.lower_ascii()}")
  wait(1s)
  expect tab.texts(css(".tile.onstage b")).sorted() == [prop, "Teapot"]
  expect tab.is_focused(css(".role:first-child .billing"))
  tab.click("Haul the teapot off")
  expect tab.is_visible("0 moves left")
}
