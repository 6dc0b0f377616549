// The stagings, as they're played on the page.
import test_tabs { BrowserTab, css, open_tab }
import ./helpers { damage_notice, lobby_with, play, pull_curtain }

with test_tabs

const nell_3 = "/?sleeper=nell&staging=3"

test "an address with no staging means the first, and one with an unknown staging opens the lobby" {
  tab = open_tab("/?sleeper=nell")
  tab.click("Haul the moon on")
  tab.visit("/?sleeper=nell&staging=1")
  expect tab.is_visible("Staging 1") and tab.is_visible("2 moves left")
  for unknown in ["7", "0", "x", "", "-1", "3.0", "99999999999999999999"] {
    tab.visit("/?sleeper=nell&staging={unknown}")
    expect tab.is_visible("Whose head tonight?")
  }
}

test "Nell 3 opens on the forest, and lists the dreams ahead in its own order" {
  tab = open_tab(nell_3)
  expect tab.is_visible("Staging 3") and tab.is_visible("Dream 1 of 4")
  expect tab.texts(css(".show h2")) == ["The Forest of Pencils"]
  for part in ["Eraser: Candle 5", "Paper Plane: Overcoat 2", "Hollow Tree: Wardrobe 4"] {
    expect tab.is_visible("Inspect The {part}/10")
  }

  tab.click("See the dreams ahead")
  expect tab.texts(css(".dream-title")) == [
    "Dream 1: The Forest of Pencils",
    "Dream 2: High Tide on Main Street",
    "Dream 3: Half a Bridge",
    "Dream 4: The Meeting That Never Ends",
  ]
}

test "two of a sleeper's stagings keep their own nights, in two tabs, and share an album" {
  (first, third) = (open_tab("/?sleeper=nell"), open_tab(nell_3))
  play(third, [[]])
  third.click("Start the night over")
  play(first, [[], [], [], []])
  third.click("Start over")
  expect third.is_visible("Dream 1 of 4") and third.is_visible("The Forest of Pencils")
  play(third, [[], [], [], []])
  first.reload()
  expect first.texts(css(".morning h2")) == ["It's only a bridge"]
  expect first.texts(css(".album .seen b")) == ["It's only a bridge", "Next slide, please"]
}

const jam_refusal = "That prop is jammed. It stays onstage all night."

test "the jammed prop looks it, and hauling it from its shelf or the stage costs nothing" {
  tab = open_tab(nell_3)
  expect tab.texts(css(".tile.jammed b, .tile.jammed em")) == ["Overcoat", "jammed"]
  expect tab.count(css(".clamp")) == 1 and tab.count(css("[data-prop=overcoat] .clamp")) == 1
  tab.click(css(each(".tile.jammed", ".actor[data-prop=overcoat]")))
  expect tab.is_visible(jam_refusal) and tab.is_visible("3 moves left")
  expect tab.texts(css(".tile.onstage b")) == ["Overcoat", "Candle", "Wardrobe"]
}

test "with no moves left, the jammed prop is still refused as jammed" {
  tab = open_tab(nell_3)
  for label in ["wardrobe off", "candle off", "moon on"] { tab.click("Haul the {label}") }
  tab.click("The overcoat is jammed")
  expect tab.is_visible(jam_refusal) and not tab.screen().contains("No moves left")
  tab.click("Haul the drum on")
  expect tab.screen().contains("No moves left")
}

test "the prompter follows the staging's order, and keeps its jammed prop" {
  tab = open_tab("/?sleeper=juno&staging=6")
  tab.click("Ask the prompter")
  expect tab.is_visible("Psst. Try it with just the overcoat and the trumpet onstage.")

  tab.visit("/?sleeper=otto&staging=3")
  for label in ["moon off", "teapot off"] { tab.click("Haul the {label}") }
  tab.click("Ask the prompter")
  expect tab.has_text(css(".whisper"), "Psst.") and tab.has_text(css(".whisper"), "the trumpet")
}

test "the running total counts the moves that stand, and neither one taken back nor a hint" {
  tab = open_tab(nell_3)
  expect tab.texts(css(".running-total")) == ["0 so far · par 5"]
  for label in ["moon on", "moon off", "wardrobe off"] { tab.click("Haul the {label}") }
  tab.click("Ask the prompter")
  expect tab.texts(css(".running-total")) == ["1 so far · par 5"]
  pull_curtain(tab)
  expect tab.texts(css(".running-total")) == ["1 so far · par 5"]
  pull_curtain(tab)

  // Once the curtain has risen, hauling the wardrobe back is a move of its own.
  tab.click("Haul the wardrobe on")
  expect tab.texts(css(".running-total")) == ["2 so far · par 5"]
}

// The morning's title, and then its moves, par and best.
fn result_shown(tab: BrowserTab) -> Text { tab.texts(css(".morning h2, .score dd")).join(" | ") }

const in_six: List<List<Text>> = [
  ["moon on", "moon off", "wardrobe off"],
  ["teapot on", "rowboat on"],
  ["candle off"],
  ["teapot off", "trumpet on"],
]

const in_five: List<List<Text>> = [
  ["moon on", "moon off", "wardrobe off"],
  ["teapot on", "rowboat on"],
  ["candle off"],
  ["trumpet on"],
]

test "a best is set by the first breakthrough, and changed only by one in fewer moves" {
  tab = open_tab(nell_3)
  play(tab, in_six)
  expect result_shown(tab) == "Her name on the drawing | 6 | 5 | 6"
  tab.click("Play this night again")
  play(tab, in_five)
  expect result_shown(tab) == "Her name on the drawing | 5 | 5 | 5 ★"
  tab.click("Play this night again")
  play(tab, in_six)
  expect result_shown(tab) == "Her name on the drawing | 6 | 5 | 5 ★"
  tab.click("Play this night again")
  play(tab, [[], [], [], []])
  tab.reload()
  expect result_shown(tab) == "Next slide, please | 0 | 5 | 5 ★"
  expect tab.count(css(".album .seen")) == 2
}

test "a lost night sets no best, and its morning offers the next staging" {
  tab = open_tab("/?sleeper=otto&staging=3")
  play(tab, [["moon off", "teapot off"], [], [], []])
  expect result_shown(tab) == "A Tuesday | 2 | 7 | None yet"
  tab.click("On to staging 4")
  expect tab.address() == "/?sleeper=otto&staging=4" and tab.is_visible("The wardrobe is jammed")
}

test "Juno's last staging can be won in par, and offers no next one" {
  tab = open_tab("/?sleeper=juno&staging=6")
  play(tab, [["wardrobe off", "lighthouse off"], ["overcoat off", "bicycle on", "rowboat on"]])
  play(tab, [
    ["rowboat off", "radio on", "wardrobe on"],
    ["radio off", "wardrobe off", "teapot on"],
  ])
  expect result_shown(tab) == "Hand up | 11 | 11 | 11 ★"
  expect tab.texts(css(".morning a")) == ["Choose another sleeper"]
}

// The page wrote these two before it had stagings.
const old_second_dream = `{"nights":[["nell",{"sleeper":"nell","phase":"dreaming",`
  + `"stage":{"leftovers":["teapot","rowboat"],"props":["teapot","rowboat"],"moved":[]},`
  + `"scenes":[["teapot","rowboat"],["teapot","rowboat"]]}]],"mornings":[]}`

const old_breakthrough = `{"nights":[["nell",{"sleeper":"nell","phase":"awake",`
  + `"stage":{"leftovers":["teapot","rowboat","trumpet"],"props":["teapot","rowboat","trumpet"],`
  + `"moved":[]},"scenes":[["teapot","rowboat"],["teapot","rowboat"],`
  + `["teapot","rowboat","trumpet"],["teapot","rowboat","trumpet"]]}]],`
  + `"mornings":[["nell","breakthrough"]]}`

test "a night from before the stagings goes on as the first, with the moves that it had taken" {
  tab = lobby_with(old_second_dream)
  tab.visit("/?sleeper=nell")
  expect tab.is_visible("Staging 1") and tab.is_visible("Dream 2 of 4")
  expect tab.is_visible("Change the scene") and not tab.is_visible(damage_notice)
  expect tab.texts(css(".running-total")) == ["2 so far · par 3"]
  pull_curtain(tab)
  play(tab, [["trumpet on"], []])
  tab.reload()
  expect result_shown(tab) == "Her name on the drawing | 3 | 3 | 3 ★"
}

test "a breakthrough from before the stagings keeps its morning and album, and has no best yet" {
  tab = lobby_with(old_breakthrough)
  tab.click("See Nell's morning")
  expect result_shown(tab) == "Her name on the drawing | 3 | 3 | None yet"
  expect tab.count(css(".album .seen")) == 1 and not tab.is_visible(damage_notice)
}
