// The dreams: their order, how each one is played, and the memories that it stirs.
import test_tabs { css, open_tab, wait }
import ../art/theater_art { outline }
import ./helpers { nell_3, open_nell, play, pull_curtain }

with test_tabs

test "Nell 3 opens on the forest, and lists the dreams ahead in its own order" {
  tab = open_tab(nell_3)
  expect tab.is_visible("Staging 3") and tab.is_visible("Dream 1 of 4")
  expect tab.texts(css(".show h2")) == ["The Forest of Pencils"]
  for part in ["Eraser: Candle 5", "Paper Plane: Overcoat 2", "Hollow Tree: Wardrobe 4"] {
    expect tab.is_visible("Inspect The {part}/10")
  }

  tab.click("See the dreams ahead")
  expect tab.texts(css(".dream-title")) == [
    "Dream 1: The Forest of Pencils",
    "Dream 2: High Tide on Main Street",
    "Dream 3: Half a Bridge",
    "Dream 4: The Meeting That Never Ends",
  ]
}

test "the running order keeps a played dream's cast, and forecasts the rest" {
  tab = open_nell()
  play(tab, [[]])
  tab.click("Haul the wardrobe off")
  tab.click("See the dreams ahead")
  expect tab.texts(css("dialog .role:first-child .billing"))
    == ["Wardrobe 10/10", "Teapot 10/10", "Teapot 5/10", "Teapot 0/10"]
  expect tab.texts(css(".dream-title"))[..2]
    == ["Dream 1: The Meeting That Never Ends (played)", "Dream 2: High Tide on Main Street"]
}

test "each dream hangs its own backdrop, and chalks out what its roles want" {
  tab = open_tab("/?sleeper=juno")
  expect tab.texts(css(".backdrop text")) == ["Well?"]
  play(tab, [[]])
  expect tab.count(css(".backdrop text")) == 0
  giraffe = css("[data-feeling=comfort] .chalk")
  expect tab.attribute(giraffe, "d") == outline(:tall)
  expect tab.attribute(giraffe, "transform") == "scale(2.05)"
}

test "a dream tells what each prop did, and the memory or the flop that came of it" {
  tab = open_nell()
  for label in ["wardrobe off", "trumpet on"] { tab.click("Haul the {label}") }
  tab.click("Raise the curtain")
  wait(4s)
  expect tab.texts(css(".line")) == [
    "The teapot clears its throat, and asks who Nell is again.",
    "The trumpet waits by the window with its engine running.",
  ]
  expect tab.texts(css(".flop"))[0] == "It keeps stopping to offer everyone tea."
  expect tab.texts(css(".memory b")) == ["The stolen solo"]
  expect tab.count(css("[data-prop=teapot] .judge, [data-prop=trumpet] .escape")) == 2
  expect tab.attribute(css(".stirring"), "data-feeling") == "daring"
}

test "a prop stirs its own feeling, and not its role's" {
  tab = open_nell()
  play(tab, [["wardrobe off"]])
  tab.click("Haul the rowboat on")
  expect tab.is_visible("Inspect The Great Eel: Rowboat 7/10")
  expect tab.is_visible("Stirs longing: Her first bridge")
  pull_curtain(tab)
  wait(3s)
  expect tab.texts(css(".memory .eyebrow")) == ["It stirs comfort", "It stirs longing"]
  expect tab.attribute(css("[data-prop=rowboat] .stirring"), "data-feeling") == "longing"
}

test "the call sheet ticks off a memory once its dream has played, and not before" {
  tab = open_nell()
  tab.click("Haul the trumpet on")
  expect tab.texts(css(".needs b")) == ["Gran's kitchen", "The stolen solo", "Her first bridge"]
  expect tab.count(css(".stirred")) == 0 and tab.count(css(".needed")) == 3

  play(tab, [[], ["lighthouse on"]])
  expect tab.texts(css(".needs .stirred b")) == ["Gran's kitchen", "The stolen solo"]
  expect tab.texts(css(".dreads b")) == ["Hide-and-seek"]
  expect tab.texts(css(".others b")) == ["Two hundred and twelve steps"]
  expect tab.count(css(".needed")) == 1
}

test "props can't be moved in a dream, and are still there after it, with three new moves" {
  tab = open_nell()
  tab.click("Haul the moon on")
  pull_curtain(tab)
  tab.click(css(".actor[data-prop=moon]"))
  tab.click("Change the scene")
  expect tab.is_visible("Dream 2 of 4") and tab.is_visible("High Tide on Main Street")
  expect tab.texts(css(".tile.onstage b")) == ["Teapot", "Moon", "Wardrobe"]
  expect tab.texts(css(".moves")) == ["3 moves left"]
}
