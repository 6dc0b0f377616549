// What the page tells a new player.
import test_tabs { css }
import ./helpers { open_nell, play }

with test_tabs

test "the rules open and close, and the coaching note goes after the first change" {
  tab = open_nell()
  tab.click("How to play")
  expect tab.is_visible("The roles choose in order.")
  for topic in ["Send on", "six stagings", "jammed prop", "Meet par", "crew's report"] {
    expect tab.has_text(css("dialog"), topic)
  }

  tab.press("escape")
  expect not tab.is_visible("The roles choose in order.")
  expect tab.is_visible(css(".coaching"))
  play(tab, [[]])
  expect not tab.is_visible(css(".coaching"))
}
