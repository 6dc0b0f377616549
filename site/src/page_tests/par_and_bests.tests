// Counting a night's moves, and the bests and stars that they earn.
import test_tabs { css, open_tab }
import ./helpers {
  nell_3_in_five, nell_3_in_six, nell_3, play, progress_shown, pull_curtain, result_shown,
}

with test_tabs

test "the running total counts the moves that stand, and neither one taken back nor a hint" {
  tab = open_tab(nell_3)
  expect tab.texts(css(".running-total")) == ["0 so far · par 5"]
  for label in ["moon on", "moon off", "wardrobe off"] { tab.click("Haul the {label}") }
  tab.click("Ask the prompter")
  expect tab.texts(css(".running-total")) == ["1 so far · par 5"]
  pull_curtain(tab)
  expect tab.texts(css(".running-total")) == ["1 so far · par 5"]
  pull_curtain(tab)

  // Once the curtain has risen, hauling the wardrobe back is a move of its own.
  tab.click("Haul the wardrobe on")
  expect tab.texts(css(".running-total")) == ["2 so far · par 5"]
}

test "a best is set by the first breakthrough, and changed only by one in fewer moves" {
  tab = open_tab(nell_3)
  play(tab, nell_3_in_six)
  expect result_shown(tab) == "Her name on the drawing | 6 | 5 | 6"
  tab.click("Play this night again")
  play(tab, nell_3_in_five)
  expect result_shown(tab) == "Her name on the drawing | 5 | 5 | 5 ★"
  tab.click("Play this night again")
  play(tab, nell_3_in_six)
  expect result_shown(tab) == "Her name on the drawing | 6 | 5 | 5 ★"
  tab.click("Play this night again")
  play(tab, [[], [], [], []])
  tab.reload()
  expect result_shown(tab) == "Next slide, please | 0 | 5 | 5 ★"
  expect tab.count(css(".album .seen")) == 2
  tab.click("Choose another sleeper")
  expect progress_shown(tab) == ["nell 3: Best 5 ★"]
}

test "a lost night sets no best, and its morning offers the next staging" {
  tab = open_tab("/?sleeper=otto&staging=3")
  play(tab, [["moon off", "teapot off"], [], [], []])
  expect result_shown(tab) == "A Tuesday | 2 | 7 | None yet"
  tab.click("On to staging 4")
  expect tab.address() == "/?sleeper=otto&staging=4" and tab.is_visible("The wardrobe is jammed")
}

test "Juno's last staging can be won in par, and offers no next one" {
  tab = open_tab("/?sleeper=juno&staging=6")
  play(tab, [["wardrobe off", "lighthouse off"], ["overcoat off", "bicycle on", "rowboat on"]])
  play(tab, [
    ["rowboat off", "radio on", "wardrobe on"],
    ["radio off", "wardrobe off", "teapot on"],
  ])
  expect result_shown(tab) == "Hand up | 11 | 11 | 11 ★"
  expect tab.texts(css(".morning a")) == ["Choose another sleeper"]
  expect tab.texts(css(".primary")) == ["Choose another sleeper"]
}
