// No screen or sheet is wider than a phone.
import test_tabs { css, open_tab }
import ./helpers { expect_focus_in_sight, open_in_window, play, pull_curtain }

with test_tabs

test "every screen fits a phone, and the morning opens at its picture" {
  set_time_limit(120s)
  tab = open_tab("/")
  tab.resize(360, 700)
  expect not tab.overflows_horizontally(css("html"))
  tab.click("Begin Juno's night")
  tab.click("Haul the moon off")
  for _ in 0..8 {
    expect not tab.overflows_horizontally(css("html"))
    pull_curtain(tab)
  }

  expect not tab.overflows_horizontally(css("html"))
  expect tab.bounding_box(css(".bedroom")).y > -20.0
}

test "the longest total, the report, the lobby and the rules all fit a small phone" {
  set_time_limit(120s)
  tab = open_in_window("/?sleeper=juno&staging=6", (each(320, 360), 640), has_touch_screen: false)
  cues_height = tab.bounding_box(css(".cues")).height
  play(tab, [["wardrobe off", "lighthouse off"], ["overcoat off", "bicycle on", "rowboat on"]])
  play(tab, [["rowboat off", "radio on", "wardrobe on"]])
  for label in ["radio off", "wardrobe off", "teapot on"] { tab.click("Haul the {label}") }
  expect tab.texts(css(".running-total")) == ["11 so far · par 11"]
  expect tab.bounding_box(css(".cues")).height == cues_height
  expect not tab.overflows_horizontally(css("html"))
  play(tab, [[]])
  expect tab.is_visible("The crew's report") and not tab.overflows_horizontally(css("html"))
  tab.click("Choose another sleeper")
  expect tab.is_visible("Par 11 · Best 11") and not tab.overflows_horizontally(css("html"))
  tab.click("How to play")
  expect not tab.overflows_horizontally(css("dialog"))
  expect tab.bounding_box(css("dialog")).height <= 640.0
}

test "every Send on and every reason fits, on a phone that's held either way and on a desktop" {
  set_time_limit(120s)
  tab = open_in_window("/?sleeper=juno", (320, 640), has_touch_screen: false)
  tab.press_in("Inspect The Hall Pass: Trumpet 7/10", "enter")
  for (width, height) in [(1280, 800), (844, 390), (780, 360), (667, 375), (360, 640), (320, 640)] {
    tab.resize(width, height)
    expect not tab.overflows_horizontally(css("html, dialog, div:has(> table)"))
    sheet = tab.bounding_box(css("dialog"))
    for offer in tab.bounding_boxes(css(".send-on, .hitch")) {
      expect sheet.x <= offer.x and offer.x + offer.width <= sheet.x + sheet.width
    }
  }

  tab.click("Send on the candle")
  expect tab.is_focused("Inspect The Hall Pass: Candle 7/10")
  expect_focus_in_sight(tab)
}
