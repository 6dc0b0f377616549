// Props' names and scores have to stay whole, apart and in their places, at any width.
import test_tabs { BoundingBox, BrowserTab, css }
import ./helpers { lies_within, open_in_window, pull_curtain }

with test_tabs

// The two selectors match equally many elements, and each inner one goes with one outer one.
fn expect_each_within(tab: BrowserTab, inner: Str, outer: Str) {
  (parts, wholes) = (tab.bounding_boxes(css(inner)), tab.bounding_boxes(css(outer)))
  expect parts.size == wholes.size
  for at, part in parts { expect lies_within(part, wholes[at]) }
}

fn expect_match_buttons_fit(tab: BrowserTab) {
  expect_each_within(tab, ".billing svg", ".billing")
  expect_each_within(tab, ".billing", ".role, .beat")
  expect not tab.overflows_horizontally(css("html, dialog, .billing"))
}

test "Juno 6's match buttons hold their names, scores and magnifiers, on a small phone" {
  set_time_limit(120s)
  tab = open_in_window("/?sleeper=juno&staging=6", (each(320, 360, 375), 640))
  tab.tap("See the dreams ahead")
  expect tab.texts(css("dialog .billing"))[..2] == ["Overcoat 7/10", "Lighthouse 5/10"]
  expect_match_buttons_fit(tab)
  tab.scroll_by(css("dialog"), 0.0, 5000.0)
  for target in [css("dialog .cast:last-child > :last-child"), "Close"] {
    expect lies_within(tab.bounding_box(target), tab.bounding_box(css("dialog")))
  }
}

// Common widths, and those on each side of a change in the layout.
const widths: List<Int> = [
  320, 352, 353, 360, 390, 568, 736, 737, 768, 769, 844, 897, 1152, 1153, 1440,
]

fn at_every_width(tab: BrowserTab, check: fn(BrowserTab)) {
  for width in widths {
    tab.resize(width, 640)
    check(tab)
  }
}

test "the longest name and score fit their button at any width, wherever the button is" {
  set_time_limit(120s)
  tab = open_in_window("/?sleeper=juno&staging=3", (320, 640))
  expect tab.texts(css(".billing")).has("Lighthouse 7/10")
  if each(true, false) { pull_curtain(tab) }
  tab.tap("See the dreams ahead")
  expect tab.texts(css("dialog .billing")).has("Lighthouse 10/10")
  at_every_width(tab, expect_match_buttons_fit)
}

test "a match's names, points and verdicts keep to their own cells at any width" {
  set_time_limit(120s)
  tab = open_in_window("/?sleeper=juno", (320, 640))
  tab.tap("Inspect The Hall Pass: Trumpet 7/10")
  at_every_width(tab, shown => {
    expect_each_within(shown, ".candidate, .points, .total, .standing", "td")
    expect not shown.overflows_horizontally(css("html, dialog, .scores, td"))
  })
}

fn expect_names_apart(tab: BrowserTab) {
  names = tab.bounding_boxes(css(".tile b"))
  for at, name in names {
    with_space = BoundingBox { ..name, x: name.x - 4.0, width: name.width + 8.0 }
    expect not names[at + 1..].any(other => other.overlaps(with_space))
  }
}

test "the names on Juno's comfort shelf are apart on a small phone, held either way" {
  set_time_limit(120s)
  tab = open_in_window("/?sleeper=juno", each((320, 568), (740, 360)))
  expect tab.texts(css(".shelf[data-feeling=comfort] b")) == ["Suitcase", "Lighthouse", "Rowboat"]
  expect_names_apart(tab)
}

test "on every shelf, at any width, each name is whole, in its tile and apart from the others" {
  set_time_limit(120s)
  tab = open_in_window("/?sleeper={each("nell", "otto", "juno")}", (320, 640))
  at_every_width(tab, shown => {
    expect_names_apart(shown)
    expect_each_within(shown, ".tile b", ".tile")
    expect not shown.overflows_horizontally(css("html, .tile b"))

    // A name that's broken in two is taller than this, and one that's shrunk to fit is shorter.
    expect shown.bounding_boxes(css(".tile b")).all(name => 13.0 < name.height < 20.0)
  })
}
