// The stagings, as they're played on the page.
import test_tabs { BrowserTab, css, open_tab }
import ../plain_game { all_stagings }
import ./helpers {
  damage_notice, in_five, in_six, lobby_with, nell_3, open_nell, play, progress_shown, pull_curtain,
  result_shown, two_nights_and_a_best,
}

with test_tabs

test "an address with no staging means the first, and one with an unknown staging opens the lobby" {
  tab = open_nell()
  tab.click("Haul the moon on")
  tab.visit("/?sleeper=nell&staging=1")
  expect tab.is_visible("Staging 1") and tab.is_visible("2 moves left")
  for unknown in ["7", "0", "x", "", "-1", "3.0", "99999999999999999999"] {
    tab.visit("/?sleeper=nell&staging={unknown}")
    expect tab.is_visible("Whose head tonight?")
  }
}

test "two of a sleeper's stagings keep their own nights, in two tabs, and share an album" {
  (first, third) = (open_nell(), open_tab(nell_3))
  play(third, [[]])
  third.click("Start the night over")
  play(first, [[], [], [], []])
  third.click("Start over")
  expect third.is_visible("Dream 1 of 4") and third.is_visible("The Forest of Pencils")
  play(third, [[], [], [], []])
  first.reload()
  expect first.texts(css(".morning h2")) == ["It's only a bridge"]
  expect first.texts(css(".album .seen b")) == ["It's only a bridge", "Next slide, please"]
}

test "the running total counts the moves that stand, and neither one taken back nor a hint" {
  tab = open_tab(nell_3)
  expect tab.texts(css(".running-total")) == ["0 so far · par 5"]
  for label in ["moon on", "moon off", "wardrobe off"] { tab.click("Haul the {label}") }
  tab.click("Ask the prompter")
  expect tab.texts(css(".running-total")) == ["1 so far · par 5"]
  pull_curtain(tab)
  expect tab.texts(css(".running-total")) == ["1 so far · par 5"]
  pull_curtain(tab)

  // Once the curtain has risen, hauling the wardrobe back is a move of its own.
  tab.click("Haul the wardrobe on")
  expect tab.texts(css(".running-total")) == ["2 so far · par 5"]
}

test "a best is set by the first breakthrough, and changed only by one in fewer moves" {
  tab = open_tab(nell_3)
  play(tab, in_six)
  expect result_shown(tab) == "Her name on the drawing | 6 | 5 | 6"
  tab.click("Play this night again")
  play(tab, in_five)
  expect result_shown(tab) == "Her name on the drawing | 5 | 5 | 5 ★"
  tab.click("Play this night again")
  play(tab, in_six)
  expect result_shown(tab) == "Her name on the drawing | 6 | 5 | 5 ★"
  tab.click("Play this night again")
  play(tab, [[], [], [], []])
  tab.reload()
  expect result_shown(tab) == "Next slide, please | 0 | 5 | 5 ★"
  expect tab.count(css(".album .seen")) == 2
  tab.click("Choose another sleeper")
  expect progress_shown(tab) == ["nell 3: Best 5 ★"]
}

test "a lost night sets no best, and its morning offers the next staging" {
  tab = open_tab("/?sleeper=otto&staging=3")
  play(tab, [["moon off", "teapot off"], [], [], []])
  expect result_shown(tab) == "A Tuesday | 2 | 7 | None yet"
  tab.click("On to staging 4")
  expect tab.address() == "/?sleeper=otto&staging=4" and tab.is_visible("The wardrobe is jammed")
}

test "Juno's last staging can be won in par, and offers no next one" {
  tab = open_tab("/?sleeper=juno&staging=6")
  play(tab, [["wardrobe off", "lighthouse off"], ["overcoat off", "bicycle on", "rowboat on"]])
  play(tab, [
    ["rowboat off", "radio on", "wardrobe on"],
    ["radio off", "wardrobe off", "teapot on"],
  ])
  expect result_shown(tab) == "Hand up | 11 | 11 | 11 ★"
  expect tab.texts(css(".morning a")) == ["Choose another sleeper"]
  expect tab.texts(css(".primary")) == ["Choose another sleeper"]
}

test "a lost night highlights playing it again, and keeps the other choices" {
  tab = open_tab("/?sleeper=nell&staging=4")
  play(tab, [[], [], [], []])
  expect tab.texts(css(".morning h2")) == ["Next slide, please"]
  expect tab.texts(css(".primary")) == ["Play this night again"]
  expect tab.texts(css(".morning a")) == ["On to staging 5", "Choose another sleeper"]
}

test "a lost night in the last staging doesn't highlight another sleeper" {
  tab = open_tab("/?sleeper=nell&staging=6")
  play(tab, [[], [], [], []])
  expect tab.texts(css(".primary")) == ["Play this night again"]
  expect tab.texts(css(".morning a")) == ["Choose another sleeper"]
}

test "with no save, the lobby shows eighteen pars and nothing more, and each opens its staging" {
  tab = open_tab("/")
  pars = [3, 6, 5, 6, 6, 8, 7, 6, 7, 8, 8, 8, 10, 9, 10, 10, 11, 11]
  expect tab.texts(css(".stagings a"))
    == List.filled_by(18, at => "Staging {at % 6 + 1} Par {pars[at]}")
  expect not tab.screen().contains("★")
  for at, staging in all_stagings {
    tab.click(css(".sleepers > :nth-child({at / 6 + 1}) li:nth-child({at % 6 + 1}) a"))
    expect tab.texts(css("h1")) == ["{staging.sleeper.label}'s night, staging {staging.number}"]
    tab.back()
  }
}

test "the lobby shows which stagings are under way, and no star for a best that's over par" {
  tab = lobby_with(two_nights_and_a_best())
  expect progress_shown(tab) == ["nell 3: Best 5 ★ under way", "otto 3: under way"]
  expect not tab.is_visible(damage_notice)
  tab.click("Begin Nell's night")
  play(tab, [["wardrobe off"], [], ["trumpet on"], ["rowboat on", "moon on"]])
  tab.click("Choose another sleeper")
  expect progress_shown(tab)
    == ["nell 1: Best 4", "nell 3: Best 5 ★ under way", "otto 3: under way"]
}

// Each dream's moves, title and memories, and its mark if it has one.
fn report_shown(tab: BrowserTab) -> List<Text> {
  List.filled_by(4, at => {
    entry = ".entry:nth-child({at + 1})"
    tab.texts(css("{entry} p, {entry} h4, {entry} .memories b")).join(" | ")
  })
}

test "a breakthrough's report lists each dream's moves and memories, and marks none" {
  tab = open_tab(nell_3)
  play(tab, in_six)
  expect report_shown(tab) == [
    "Dream 1 · 1 move | The Forest of Pencils",
    "Dream 2 · 2 moves | High Tide on Main Street | Gran's kitchen | Her first bridge",
    "Dream 3 · 1 move | Half a Bridge | Her first bridge | Dad's pocket",
    "Dream 4 · 2 moves | The Meeting That Never Ends | The stolen solo | Dad's pocket",
  ]
}

test "the report marks the dream that stirred dread" {
  tab = open_tab(nell_3)
  play(tab, [[], [], [], []])
  expect tab.texts(css(".marked h4, .blame"))
    == ["High Tide on Main Street", "The breakthrough was lost here. This dream stirred dread."]
}

test "the report marks the dream that left no way to finish, and names no memory" {
  tab = open_tab("/?sleeper=otto&staging=3")
  play(tab, [["moon off", "teapot off"], [], [], []])
  expect tab.texts(css(".marked h4, .blame")) == [
    "The Eleven-Year Delay",
    "The breakthrough was lost here. This dream left no way to finish.",
  ]
  expect tab.texts(css(".memories")) == List<Text>.filled(4, "Nothing stirred")
}

test "clicking about at random around a jammed prop breaks nothing" {
  set_time_limit(120s)
  open_tab(nell_3).run_random_steps(80)
}
