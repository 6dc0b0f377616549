// A sheet is often taller than a phone, and has to be usable without much scrolling.
import test_tabs { BrowserTab, css }
import ./helpers { lies_within, open_in_window, play, window_of }

with test_tabs

test "on a phone, a match opens with five props in sight, and Close is in sight at the last" {
  set_time_limit(120s)
  tab = open_in_window("/?sleeper=juno", (360, 740))
  tab.tap("Inspect The Hall Pass: Trumpet 7/10")
  sheet = tab.bounding_box(css("dialog"))
  expect tab.texts(css(".candidate, .points, .total, .verdict"))[..30] == [
    "Trumpet", "small +4", "long +3", "dread +0", "7", "Gets the part",
    "Bicycle", "medium +2", "long +3", "dread +0", "5", "Already cast as The Cubbyhole",
    "Drum", "medium +2", "round +0", "longing +0", "2", "Already cast as Theo",
    "Moon", "huge +0", "round +0", "dread +0", "0", "Already cast as The Principal",
    "Candle", "small +4", "tall +0", "daring +3", "7", "In the wings",
  ]
  for part in tab.bounding_boxes(css("tbody tr:nth-child(-n + 5) :is(td, span, b, button)")) {
    expect lies_within(part, sheet)
  }

  expect lies_within(tab.bounding_box("Send on the candle"), sheet)
  tab.scroll_by(css("dialog"), 0.0, 5000.0)
  expect tab.texts(css("tbody tr:last-child :is(.candidate, .total, .hitch)"))
    == ["Lighthouse", "0", "Would be cast as The Principal"]
  expect lies_within(tab.bounding_box(css("tbody tr:last-child")), sheet)
  expect lies_within(tab.bounding_box("Close"), sheet)
  tab.tap("Close")
  expect tab.count(css("dialog")) == 0
}

test "so does the match for every role, in every dream" {
  set_time_limit(120s)
  tab = open_in_window("/?sleeper={each("nell", "otto", "juno")}", (360, 740))
  for _ in 0..4 {
    for position in 0..4 {
      tab.press_in(css("#billing-{position}"), "enter")
      fifth = tab.bounding_box(css("tbody tr:nth-child(5)"))
      expect lies_within(fifth, tab.bounding_box(css("dialog")))
      tab.press("escape")
    }

    play(tab, [[]])
  }
}

test "a phone can still sort a match" {
  tab = open_in_window("/?sleeper=juno", (360, 740))
  tab.tap("Inspect The Hall Pass: Trumpet 7/10")
  tab.type(css("dialog select"), "Prop, descending")
  expect tab.texts(css(".candidate"))[..2] == ["Wardrobe", "Trumpet"]
}

fn open_each_sheet(size: (Int, Int)) -> BrowserTab {
  tab = open_in_window("/?sleeper=juno", size)
  tab.tap(each("How to play", "See the dreams ahead", "Inspect The Hall Pass: Trumpet 7/10"))
  tab
}

test "Close stays in sight however far any sheet is scrolled" {
  set_time_limit(120s)
  size = each((320, 568), (740, 360), (1280, 600))
  tab = open_each_sheet(size)
  for distance in [0.0, 150.0, 5000.0] {
    tab.scroll_by(css("dialog"), 0.0, distance)
    close = tab.bounding_box("Close")
    expect lies_within(close, tab.bounding_box(css("dialog")))
      and lies_within(close, window_of(size))
  }
}

test "a sheet's title hides no button that's tabbed back to" {
  set_time_limit(120s)
  tab = open_in_window("/?sleeper=juno", each((320, 568), (740, 360)))
  tab.tap("See the dreams ahead")
  tab.focus(css("dialog .cast:last-child > :last-child .billing"))
  for _ in 0..15 {
    tab.press("shift+tab")
    expect not tab.bounding_box(css(":focus")).overlaps(tab.bounding_box(css("dialog header")))
  }
}
