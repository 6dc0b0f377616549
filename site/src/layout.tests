// In a narrow window the stage and the cues stay put while the rest scrolls, so they can hide
// things.
import test_tabs { BrowserTab, css, open_tab }

with test_tabs

fn open_at(width: Int, height: Int) -> BrowserTab {
  tab = open_tab("/?sleeper=nell")
  tab.set_reduced_motion(true)
  tab.resize(width, height)
  tab
}

test "tabbing to the first match in a narrow window brings it out from under the cues" {
  tab = open_at(390, 700)
  for _ in 0..3 { tab.press("tab") }
  expect tab.is_focused("Inspect The Boss: Wardrobe 10/10")
  expect not tab.bounding_box(css(":focus")).overlaps(tab.bounding_box(css(".cues")))
}
