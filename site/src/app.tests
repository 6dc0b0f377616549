import test_tabs { BrowserTab, css, open_tab }

with test_tabs

fn visit_nell() -> BrowserTab { open_tab("/") }

test "hauling takes moves, a fourth is refused, and hauling back returns one" {
  tab = visit_nell()
  expect tab.texts(css(".tile.onstage b")) == ["Teapot", "Wardrobe"]
  for label in ["wardrobe off", "moon on", "drum on", "radio on"] { tab.click("Haul the {label}") }
  expect tab.is_visible("No moves left. Haul something back, or raise the curtain.")
  expect tab.texts(css(".moves")) == ["0 moves left"]
  expect tab.texts(css(".tile.onstage b")) == ["Teapot", "Moon", "Drum"]
  expect tab.texts(css(".tile em")) == ["onstage", "hauled on", "hauled on", "hauled off"]
  tab.click("Haul the moon off")
  expect tab.texts(css(".moves")) == ["1 move left"]
}

test "a fifth prop is refused, and costs nothing" {
  tab = visit_nell()
  for label in ["moon on", "drum on", "radio on"] { tab.click("Haul the {label}") }
  expect tab.is_visible("The stage holds four props. Haul one off first.")
  expect tab.texts(css(".moves")) == ["1 move left"]
}
