// What an inspected match says of each prop.
import test_tabs { css, open_tab }
import ./helpers { open_nell, pull_curtain }

with test_tabs

test "inspecting a match shows every prop's points, and why it did or didn't get the part" {
  tab = open_nell()
  for label in ["radio on", "candle on"] { tab.click("Haul the {label}") }
  tab.click("Inspect The Fire Escape: Candle 2/10")
  expect tab.texts(css(".candidate"))[..5] == ["Candle", "Radio", "Teapot", "Wardrobe", "Bicycle"]
  expect tab.texts(css(".total")).join(" ") == "2 2 2 2 10 8 5 5 4 4 4 2"
  expect tab.texts(css(".verdict"))[..5] == [
    "Gets the part", "Tied, but later in the alphabet", "Tied, but later in the alphabet",
    "Already cast as The Boss", "In the wings",
  ]
  tab.click("Close")

  pull_curtain(tab)
  tab.click("Inspect The Boss: Wardrobe 10/10")
  expect tab.texts(css(".points"))[..9].join(", ")
    == "huge +4, boxy +3, dread +3, small +0, tall +0, dread +3, small +0, boxy +3, longing +0"
  expect tab.texts(css(".verdict"))[..2] == ["Gets the part", "Outscored"]
}

test "an inspected match uses this sleeper's associations, and names the role that took each prop" {
  tab = open_tab("/?sleeper=juno")
  tab.click("Inspect The Hall Pass: Trumpet 7/10")
  expect tab.texts(css(".candidate"))[..5] == ["Trumpet", "Bicycle", "Drum", "Moon", "Candle"]
  expect tab.texts(css(".total")).join(" ") == "7 5 2 0 7 5 4 4 3 3 2 0"
  expect tab.texts(css(".verdict"))[..5] == [
    "Gets the part", "Already cast as The Cubbyhole", "Already cast as Theo",
    "Already cast as The Principal", "In the wings",
  ]

  tab.visit("/?sleeper=otto")
  tab.click("Inspect The Stout Porter: Nobody")
  expect tab.texts(css(".total")).join(" ") == "5 4 4 10 8 5 4 2 2 2 2 2"
  expect tab.texts(css(".verdict"))[..4] == [
    "Already cast as The Waiting Room", "Already cast as The Inspector",
    "Already cast as The Night Train", "In the wings",
  ]
}

test "a match of exactly six is marked as convincing, and one of five isn't" {
  tab = open_nell()
  tab.click("See the dreams ahead")
  tab.click("Inspect The Last Dry Spot: Teapot 10/10")
  expect tab.texts(css(".convincing")) == ["10", "6"]
  tab.press("escape")
  expect tab.count(css(".convincing")) == 0 and tab.is_visible("Tonight's running order")
}
