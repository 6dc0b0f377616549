// What the page and README.md tell a new player.
import test_tabs { BrowserTab, css, open_tab, wait }
import ./helpers { open_nell, play, result_shown }

with test_tabs

test "the rules open and close, and the coaching note goes after the first change" {
  tab = open_nell()
  tab.click("How to play")
  expect tab.is_visible("The roles choose in order.")
  for topic in ["Send on", "six stagings", "jammed prop", "Meet par", "crew's report"] {
    expect tab.has_text(css("dialog"), topic)
  }

  tab.press("escape")
  expect not tab.is_visible("The roles choose in order.")
  expect tab.is_visible(css(".coaching"))
  play(tab, [[]])
  expect not tab.is_visible(css(".coaching"))
}

// Raises the curtain, ends the dream with `cue`, and returns the memories that it stirred.
fn watch_dream(tab: BrowserTab, cue: Str) -> List<Text> {
  tab.click("Raise the curtain")
  wait(4s)
  memories = tab.texts(css(".memory b"))
  tab.click(cue)
  wait(1s)
  memories
}

test "the first night in README.md goes as it's told there" {
  tab = open_tab("/")
  tab.click("Begin Nell's night")
  expect tab.texts(css(".needed + b")) == ["Teapot", "Trumpet", "Rowboat"]
  tab.click("Haul the wardrobe off")
  expect tab.is_visible("Inspect The Boss: Teapot 0/10")
  expect watch_dream(tab, "Change the scene").is_empty()
  expect watch_dream(tab, "Change the scene") == ["Gran's kitchen"]
  tab.click("Haul the trumpet on")
  expect watch_dream(tab, "Change the scene").has("The stolen solo")
  tab.click("Haul the rowboat on")
  expect watch_dream(tab, "Let Nell wake").has("Her first bridge")
  expect result_shown(tab) == "Her name on the drawing | 3 | 3 | 3 ★"
}
