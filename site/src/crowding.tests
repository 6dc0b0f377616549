// Props' names and scores have to stay whole, apart and in their places, at any width.
import test_tabs { BrowserTab, css }
import ./helpers { lies_within, open_on_touch_screen }

with test_tabs

// The two selectors match equally many elements, and each inner one goes with one outer one.
fn expect_each_within(tab: BrowserTab, inner: Str, outer: Str) {
  (parts, wholes) = (tab.bounding_boxes(css(inner)), tab.bounding_boxes(css(outer)))
  expect parts.size == wholes.size
  for at, part in parts { expect lies_within(part, wholes[at]) }
}

fn expect_match_buttons_fit(tab: BrowserTab) {
  expect_each_within(tab, ".billing svg", ".billing")
  expect_each_within(tab, ".billing", ".role, .beat")
  expect not tab.overflows_horizontally(css("html, dialog, .billing"))
}

test "Juno 6's match buttons hold their names, scores and magnifiers, on a small phone" {
  set_time_limit(120s)
  tab = open_on_touch_screen("/?sleeper=juno&staging=6", (each(320, 360, 375), 640))
  tab.tap("See the dreams ahead")
  expect tab.texts(css("dialog .billing"))[..2] == ["Overcoat 7/10", "Lighthouse 5/10"]
  expect_match_buttons_fit(tab)
  tab.scroll_by(css("dialog"), 0.0, 5000.0)
  for target in [css("dialog .cast:last-child > :last-child"), "Close"] {
    expect lies_within(tab.bounding_box(target), tab.bounding_box(css("dialog")))
  }
}
