// The crew's report, as it's shown below the morning.
import test_tabs { BrowserTab, css, open_tab }
import ./helpers { nell_3_in_six, nell_3, play }

with test_tabs

// Each dream's moves, title and memories, and its mark if it has one.
fn report_shown(tab: BrowserTab) -> List<Text> {
  List.filled_by(4, at => {
    entry = ".entry:nth-child({at + 1})"
    tab.texts(css("{entry} p, {entry} h4, {entry} .memories b")).join(" | ")
  })
}

test "a breakthrough's report lists each dream's moves and memories, and marks none" {
  tab = open_tab(nell_3)
  play(tab, nell_3_in_six)
  expect report_shown(tab) == [
    "Dream 1 · 1 move | The Forest of Pencils",
    "Dream 2 · 2 moves | High Tide on Main Street | Gran's kitchen | Her first bridge",
    "Dream 3 · 1 move | Half a Bridge | Her first bridge | Dad's pocket",
    "Dream 4 · 2 moves | The Meeting That Never Ends | The stolen solo | Dad's pocket",
  ]
}

test "the report marks the dream that stirred dread" {
  tab = open_tab(nell_3)
  play(tab, [[], [], [], []])
  expect tab.texts(css(".marked h4, .blame"))
    == ["High Tide on Main Street", "The breakthrough was lost here. This dream stirred dread."]
}

test "the report marks the dream that left no way to finish, and names no memory" {
  tab = open_tab("/?sleeper=otto&staging=3")
  play(tab, [["moon off", "teapot off"], [], [], []])
  expect tab.texts(css(".marked h4, .blame")) == [
    "The Eleven-Year Delay",
    "The breakthrough was lost here. This dream left no way to finish.",
  ]
  expect tab.texts(css(".memories")) == List<Text>.filled(4, "Nothing stirred")
}
