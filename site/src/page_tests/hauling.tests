// Hauling props in a scene change, and what the shelves, the cards and the stage then show.
import test_tabs { BrowserTab, css, open_tab }
import ./helpers { nell_3, open_nell }

with test_tabs

test "hauling takes moves, a fourth is refused, and hauling back returns one" {
  tab = open_nell()
  expect tab.texts(css(".tile.onstage b")) == ["Teapot", "Wardrobe"]
  for label in ["wardrobe off", "moon on", "drum on", "radio on"] { tab.click("Haul the {label}") }
  expect tab.is_visible("No moves left. Haul something back, or raise the curtain.")
  expect tab.texts(css(".moves")) == ["0 moves left"]
  expect tab.texts(css(".tile.onstage b")) == ["Teapot", "Moon", "Drum"]
  expect tab.texts(css(".tile em")) == ["onstage", "hauled on", "hauled on", "hauled off"]
  tab.click("Haul the moon off")
  expect tab.texts(css(".moves")) == ["1 move left"]
  expect tab.count(css(".hand.spent")) == 2
}

test "a fifth prop is refused, and costs nothing" {
  tab = open_nell()
  for label in ["moon on", "drum on", "radio on"] { tab.click("Haul the {label}") }
  expect tab.is_visible("The stage holds four props. Haul one off first.")
  expect tab.texts(css(".moves")) == ["1 move left"]
}

test "a prop is dimmed while there's no room or no move for it" {
  tab = open_tab("/?sleeper=juno")
  undimmed = css(".tile:not(.stuck) b")
  expect tab.texts(undimmed).sorted() == ["Bicycle", "Drum", "Moon", "Trumpet"]
  expect tab.count(css(".stuck")) == 8
  tab.click("Haul the moon off")
  expect tab.count(css(".stuck")) == 0
  for label in ["drum off", "radio on"] { tab.click("Haul the {label}") }
  expect tab.texts(undimmed).sorted() == ["Drum", "Moon", "Radio"]
  expect tab.count(css(".stuck")) == 9 and tab.is_visible("0 moves left")
}

const jam_refusal = "That prop is jammed. It stays onstage all night."

test "the jammed prop looks it, and hauling it from its shelf or the stage costs nothing" {
  tab = open_tab(nell_3)
  expect tab.texts(css(".tile.jammed b, .tile.jammed em")) == ["Overcoat", "jammed"]
  expect tab.count(css(".clamp")) == 1 and tab.count(css("[data-prop=overcoat] .clamp")) == 1
  tab.click(css(each(".tile.jammed", ".actor[data-prop=overcoat]")))
  expect tab.is_visible(jam_refusal) and tab.is_visible("3 moves left")
  expect tab.texts(css(".tile.onstage b")) == ["Overcoat", "Candle", "Wardrobe"]
}

test "with no moves left, the jammed prop is still refused as jammed" {
  tab = open_tab(nell_3)
  for label in ["wardrobe off", "candle off", "moon on"] { tab.click("Haul the {label}") }
  tab.click("The overcoat is jammed")
  expect tab.is_visible(jam_refusal) and not tab.screen().contains("No moves left")
  tab.click("Haul the drum on")
  expect tab.screen().contains("No moves left")
}

fn is_drawn_at(tab: BrowserTab, prop: Str, x: Int) -> Bool {
  style = tab.attribute(css(".actor.onstage[data-prop={prop}]"), "style") else ""
  style.contains(" {x}px")
}

test "the cards and the stage follow the cast as props come and go" {
  tab = open_nell()
  expect tab.texts(css(".billing")) == ["Wardrobe 10/10", "Teapot 2/10", "Nobody", "Nobody"]
  expect tab.texts(css(".met")) == ["huge", "boxy", "dread"]
  expect is_drawn_at(tab, "wardrobe", 156) and is_drawn_at(tab, "teapot", 372)

  tab.click(css(".actor[data-prop=wardrobe]"))
  tab.click("Haul the trumpet on")
  expect tab.texts(css(".billing")) == ["Teapot 0/10", "Trumpet 8/10", "Nobody", "Nobody"]
  expect tab.texts(css(".met")) == ["long", "daring"]
  expect tab.texts(css(".forecast"))[..3]
    == ["Too weak to stir anything.", "Stirs daring: The stolen solo", "No prop is left for it."]
  expect tab.count(css(".actor.onstage")) == 2
  expect is_drawn_at(tab, "teapot", 156) and is_drawn_at(tab, "trumpet", 372)
}

test "the shelves and the call sheet give this sleeper's associations" {
  tab = open_tab("/?sleeper=otto")
  expect tab.texts(css(".shelf h3, .shelf b")).join(" ")
    == "comfort Candle Radio Wardrobe daring Drum Moon Rowboat"
      + " longing Trumpet Bicycle Lighthouse dread Teapot Overcoat Suitcase"
  expect tab.texts(css(".tile.onstage small")) == ["small round", "medium tall", "medium boxy"]
  expect tab.attribute("Haul the teapot off", "data-tip") == "Mother's teapot"
  expect tab.texts(css(".needed + b")) == ["Candle", "Drum", "Bicycle", "Lighthouse"]
  expect tab.texts(css(".needs b")) == [
    "Felix on the handlebars",
    "The winter the lights failed",
    "Two flashes for goodnight",
    "Counting in the band",
  ]
}
