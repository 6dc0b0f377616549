// The morning: its story, its album, and the choices that it offers.
import test_tabs { css, open_tab, wait }
import ./helpers { open_nell, play, pull_curtain, result_shown }

with test_tabs

test "a well-run night ends in the breakthrough, and can be played again" {
  tab = open_nell()
  play(tab, [["wardrobe off"], [], ["trumpet on"], ["rowboat on"]])
  expect tab.texts(css(".morning h2")) == ["Her name on the drawing"]
  expect tab.texts(css(".echoes b")) == ["Gran's kitchen", "The stolen solo", "Her first bridge"]
  tab.click("Play this night again")
  expect tab.is_visible("Dream 1 of 4")
  expect tab.texts(css(".tile.onstage b")) == ["Teapot", "Wardrobe"]
}

test "Otto's and Juno's nights can be played through to their breakthroughs" {
  tab = open_tab("/?sleeper=otto")
  play(tab, [["overcoat off", "suitcase off"], ["teapot off"]])
  play(tab, [["bicycle on", "candle on", "lighthouse on"], ["drum on"]])
  expect tab.texts(css(".morning h2")) == ["The ten o'clock ferry"]

  tab.visit("/?sleeper=juno")
  play(tab, [["moon off"], ["bicycle off", "trumpet off", "overcoat on"]])
  play(tab, [["overcoat off", "radio on", "rowboat on"], ["radio off", "teapot on", "wardrobe on"]])
  expect tab.texts(css(".morning h2")) == ["Hand up"]
  expect tab.count(css(".thought")) == 5
}

test "a night that stirs nothing ends in a morning that cites nothing" {
  tab = open_nell()
  play(tab, [["wardrobe off"], ["teapot off"], [], []])
  expect tab.texts(css(".morning h2")) == ["Five past nine"]
  expect tab.count(css(".echoes b, .thought")) == 0
}

test "a mixed night's morning tells and draws only the memories that led it" {
  tab = open_nell()
  play(tab, [[], [], [], ["candle on"]])
  expect tab.texts(css(".morning h2")) == ["Next slide, please"]
  expect tab.texts(css(".echoes b")) == ["Hide-and-seek", "The party nobody came to"]
  expect tab.count(css(".thought")) == 2
  expect tab.count(css(".thought[data-prop=wardrobe], .thought[data-prop=candle]")) == 2
  expect tab.attribute(css(".bedroom"), "aria-label") == "Nell wakes up looking afraid"
  expect tab.texts(css(".tally")) == [
    "You stirred 1 of the 3 memories that Nell needed, and the dread of the wardrobe and the candle."
      + " In the end, dread won out.",
  ]
  expect tab.texts(css(".album .seen b")) == ["Next slide, please"]
  tab.click("Choose another sleeper")
  expect tab.is_visible("See Nell's morning")
}

test "the morning gives each cited memory its own echo, picture and color" {
  tab = open_nell()
  play(tab, [["wardrobe off"], [], ["trumpet on"], ["rowboat on"]])
  expect tab.texts(css(".echoes span")) == [
    "She warms the pot first, and works out how to tell it plainly.",
    "She hums eight bars that she once stood up for.",
    "She looks at her drawing, and remembers how much she wanted this.",
  ]
  for (prop, feeling) in [("teapot", "comfort"), ("trumpet", "daring"), ("rowboat", "longing")] {
    expect tab.count(css(".echoes [data-feeling={feeling}] [data-art={prop}]")) == 1
    expect tab.count(css(".thought [data-art={prop}]")) == 1
  }

  expect tab.count(css("[data-art]")) == 6
}

test "a morning is counted once, and only for its own sleeper" {
  tab = open_nell()
  for _ in 0..2 {
    play(tab, [["wardrobe off"], [], ["trumpet on"], ["rowboat on"]])
    tab.click("Play this night again")
  }

  tab.click("Stagehands of the Night")
  expect tab.texts(css(".record"))[..2]
    == ["★ Breakthrough · 1 of 6 mornings seen", "A restless night · 0 of 6 mornings seen"]
}

test "a lost night highlights playing it again, and keeps the other choices" {
  tab = open_tab("/?sleeper=nell&staging=4")
  play(tab, [[], [], [], []])
  expect tab.texts(css(".morning h2")) == ["Next slide, please"]
  expect tab.texts(css(".primary")) == ["Play this night again"]
  expect tab.texts(css(".morning a")) == ["On to staging 5", "Choose another sleeper"]
}

test "a lost night in the last staging doesn't highlight another sleeper" {
  tab = open_tab("/?sleeper=nell&staging=6")
  play(tab, [[], [], [], []])
  expect tab.texts(css(".primary")) == ["Play this night again"]
  expect tab.texts(css(".morning a")) == ["Choose another sleeper"]
}

// The last dream stirs one memory of longing and one of comfort, and the others stir nothing.
const tied_night: List<List<Text>> = [
  ["wardrobe off"],
  ["teapot off"],
  [],
  ["overcoat on", "rowboat on"],
]

test "of two memories that one dream stirs, the later role's settles a tie" {
  tab = open_nell()
  play(tab, tied_night[..3])
  for label in tied_night[3] { tab.click("Haul the {label}") }
  pull_curtain(tab)
  wait(3s)
  expect tab.texts(css(".memory b")) == ["Her first bridge", "Dad's pocket"]
  pull_curtain(tab)
  expect result_shown(tab) == "It's only a bridge | 4 | 3 | None yet"
  expect tab.texts(css(".echoes b")) == ["Dad's pocket"]
  expect tab.is_visible(
    "You stirred 1 of the 3 memories that Nell needed, and no dread. In the end, comfort won out."
  )
  expect tab.texts(css(".marked h4, .blame")) == [
    "High Tide on Main Street",
    "The breakthrough was lost here. This dream left no way to finish.",
  ]
}

test "the album has a place for each morning, and titles only those that have been seen" {
  tab = open_nell()
  play(tab, tied_night)
  expect tab.texts(css(".album .eyebrow")) == [
    "★ Breakthrough", "Mostly comfort", "Mostly daring", "Mostly longing", "Mostly dread",
    "Nothing stirred",
  ]
  expect tab.texts(css(".album b"))
    == ["Not seen yet", "It's only a bridge"] + List<Text>.filled(4, "Not seen yet")
}
