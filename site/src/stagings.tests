// The stagings, as they're played on the page.
import test_tabs { css, open_tab }
import ./helpers { play }

with test_tabs

const nell_3 = "/?sleeper=nell&staging=3"

test "an address with no staging means the first, and one with an unknown staging opens the lobby" {
  tab = open_tab("/?sleeper=nell")
  tab.click("Haul the moon on")
  tab.visit("/?sleeper=nell&staging=1")
  expect tab.is_visible("Staging 1") and tab.is_visible("2 moves left")
  for unknown in ["7", "0", "x", "", "-1", "3.0", "99999999999999999999"] {
    tab.visit("/?sleeper=nell&staging={unknown}")
    expect tab.is_visible("Whose head tonight?")
  }
}

test "Nell 3 opens on the forest, and lists the dreams ahead in its own order" {
  tab = open_tab(nell_3)
  expect tab.is_visible("Staging 3") and tab.is_visible("Dream 1 of 4")
  expect tab.texts(css(".show h2")) == ["The Forest of Pencils"]
  for part in ["Eraser: Candle 5", "Paper Plane: Overcoat 2", "Hollow Tree: Wardrobe 4"] {
    expect tab.is_visible("Inspect The {part}/10")
  }

  tab.click("See the dreams ahead")
  expect tab.texts(css(".dream-title")) == [
    "Dream 1: The Forest of Pencils",
    "Dream 2: High Tide on Main Street",
    "Dream 3: Half a Bridge",
    "Dream 4: The Meeting That Never Ends",
  ]
}

test "two of a sleeper's stagings keep their own nights, in two tabs, and share an album" {
  (first, third) = (open_tab("/?sleeper=nell"), open_tab(nell_3))
  play(third, [[]])
  third.click("Start the night over")
  play(first, [[], [], [], []])
  third.click("Start over")
  expect third.is_visible("Dream 1 of 4") and third.is_visible("The Forest of Pencils")
  play(third, [[], [], [], []])
  first.reload()
  expect first.texts(css(".morning h2")) == ["It's only a bridge"]
  expect first.texts(css(".album .seen b")) == ["It's only a bridge", "Next slide, please"]
}
