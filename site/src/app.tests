import test_tabs { BrowserTab, css, open_tab }

with test_tabs

fn visit_nell() -> BrowserTab { open_tab("/") }

test "hauling takes moves, a fourth is refused, and hauling back returns one" {
  tab = visit_nell()
  expect tab.texts(css(".tile.onstage b")) == ["Teapot", "Wardrobe"]
  for label in ["wardrobe off", "moon on", "drum on", "radio on"] { tab.click("Haul the {label}") }
  expect tab.is_visible("No moves left. Haul something back, or raise the curtain.")
  expect tab.texts(css(".moves")) == ["0 moves left"]
  expect tab.texts(css(".tile.onstage b")) == ["Teapot", "Moon", "Drum"]
  expect tab.texts(css(".tile em")) == ["onstage", "hauled on", "hauled on", "hauled off"]
  tab.click("Haul the moon off")
  expect tab.texts(css(".moves")) == ["1 move left"]
}

test "a fifth prop is refused, and costs nothing" {
  tab = visit_nell()
  for label in ["moon on", "drum on", "radio on"] { tab.click("Haul the {label}") }
  expect tab.is_visible("The stage holds four props. Haul one off first.")
  expect tab.texts(css(".moves")) == ["1 move left"]
}

fn is_drawn_at(tab: BrowserTab, prop: Str, x: Int) -> Bool {
  style = tab.attribute(css(".actor.onstage[data-prop={prop}]"), "style") else ""
  style.contains(" {x}px")
}

test "the cards and the stage follow the cast as props come and go" {
  tab = visit_nell()
  expect tab.texts(css(".billing")) == ["Wardrobe 10/10", "Teapot 2/10", "Nobody", "Nobody"]
  expect tab.texts(css(".met")) == ["huge", "boxy", "dread"]
  expect is_drawn_at(tab, "wardrobe", 156) and is_drawn_at(tab, "teapot", 372)

  tab.click(css(".actor[data-prop=wardrobe]"))
  tab.click("Haul the trumpet on")
  expect tab.texts(css(".billing")) == ["Teapot 0/10", "Trumpet 8/10", "Nobody", "Nobody"]
  expect tab.texts(css(".met")) == ["long", "daring"]
  expect tab.texts(css(".forecast"))[..3]
    == ["Too weak to stir anything.", "Stirs daring: The stolen solo", "No prop is left for it."]
  expect tab.count(css(".actor.onstage")) == 2
  expect is_drawn_at(tab, "teapot", 156) and is_drawn_at(tab, "trumpet", 372)
}
