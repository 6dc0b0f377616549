// A sheet is often taller than a phone, and has to be usable without much scrolling.
import test_tabs { css }
import ./helpers { lies_within, open_on_touch_screen }

with test_tabs

test "on a phone, a match opens with five props in sight, and Close is in sight at the last" {
  set_time_limit(120s)
  tab = open_on_touch_screen("/?sleeper=juno", (360, 740))
  tab.tap("Inspect The Hall Pass: Trumpet 7/10")
  sheet = tab.bounding_box(css("dialog"))
  expect tab.texts(css(".candidate, .points, .total, .verdict"))[..30] == [
    "Trumpet", "small +4", "long +3", "dread +0", "7", "Gets the part",
    "Bicycle", "medium +2", "long +3", "dread +0", "5", "Already cast as The Cubbyhole",
    "Drum", "medium +2", "round +0", "longing +0", "2", "Already cast as Theo",
    "Moon", "huge +0", "round +0", "dread +0", "0", "Already cast as The Principal",
    "Candle", "small +4", "tall +0", "daring +3", "7", "In the wings",
  ]
  for part in tab.bounding_boxes(css("tbody tr:nth-child(-n + 5) :is(td, span, b, button)")) {
    expect lies_within(part, sheet)
  }

  expect lies_within(tab.bounding_box("Send on the candle"), sheet)
  tab.scroll_by(css("dialog"), 0.0, 5000.0)
  expect tab.texts(css("tbody tr:last-child :is(.candidate, .total, .hitch)"))
    == ["Lighthouse", "0", "Would be cast as The Principal"]
  expect lies_within(tab.bounding_box(css("tbody tr:last-child")), sheet)
  expect lies_within(tab.bounding_box("Close"), sheet)
  tab.tap("Close")
  expect tab.count(css("dialog")) == 0
}
