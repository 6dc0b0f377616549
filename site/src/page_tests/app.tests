import test_tabs { css, open_tab }
import ./helpers { open_nell, play }

with test_tabs

test "a well-run night ends in the breakthrough, and can be played again" {
  tab = open_nell()
  play(tab, [["wardrobe off"], [], ["trumpet on"], ["rowboat on"]])
  expect tab.texts(css(".morning h2")) == ["Her name on the drawing"]
  expect tab.texts(css(".echoes b")) == ["Gran's kitchen", "The stolen solo", "Her first bridge"]
  tab.click("Play this night again")
  expect tab.is_visible("Dream 1 of 4")
  expect tab.texts(css(".tile.onstage b")) == ["Teapot", "Wardrobe"]
}

test "a night that stirs nothing ends in a morning that cites nothing" {
  tab = open_nell()
  play(tab, [["wardrobe off"], ["teapot off"], [], []])
  expect tab.texts(css(".morning h2")) == ["Five past nine"]
  expect tab.count(css(".echoes b, .thought")) == 0
}

test "a mixed night's morning tells and draws only the memories that led it" {
  tab = open_nell()
  play(tab, [[], [], [], ["candle on"]])
  expect tab.texts(css(".morning h2")) == ["Next slide, please"]
  expect tab.texts(css(".echoes b")) == ["Hide-and-seek", "The party nobody came to"]
  expect tab.count(css(".thought")) == 2
  expect tab.count(css(".thought[data-prop=wardrobe], .thought[data-prop=candle]")) == 2
  expect tab.attribute(css(".bedroom"), "aria-label") == "Nell wakes up looking afraid"
  expect tab.texts(css(".report")) == [
    "You stirred 1 of the 3 memories that Nell needed, and the dread of the wardrobe and the candle."
      + " In the end, dread won out.",
  ]
  expect tab.texts(css(".album .seen b")) == ["Next slide, please"]
  tab.click("Choose another sleeper")
  expect tab.is_visible("See Nell's morning")
}

test "the morning gives each cited memory its own echo, picture and color" {
  tab = open_nell()
  play(tab, [["wardrobe off"], [], ["trumpet on"], ["rowboat on"]])
  expect tab.texts(css(".echoes span")) == [
    "She warms the pot first, and works out how to tell it plainly.",
    "She hums eight bars that she once stood up for.",
    "She looks at her drawing, and remembers how much she wanted this.",
  ]
  for (prop, feeling) in [("teapot", "comfort"), ("trumpet", "daring"), ("rowboat", "longing")] {
    expect tab.count(css(".echoes [data-feeling={feeling}] [data-art={prop}]")) == 1
    expect tab.count(css(".thought [data-art={prop}]")) == 1
  }

  expect tab.count(css("[data-art]")) == 6
}

test "a morning is counted once, and only for its own sleeper" {
  tab = open_nell()
  for _ in 0..2 {
    play(tab, [["wardrobe off"], [], ["trumpet on"], ["rowboat on"]])
    tab.click("Play this night again")
  }

  tab.click("Stagehands of the Night")
  expect tab.texts(css(".record"))[..2]
    == ["★ Breakthrough · 1 of 6 mornings seen", "A restless night · 0 of 6 mornings seen"]
}

test "starting over in the middle of a night asks first" {
  tab = open_nell()
  play(tab, [[]])
  tab.click("Start the night over")
  tab.click("Cancel")
  expect tab.is_visible("Dream 2 of 4")
  tab.click("Start the night over")
  tab.click("Start over")
  expect tab.is_visible("Dream 1 of 4")
}

test "starting over in one head leaves the other nights, and the album, as they were" {
  (nell, otto) = (open_nell(), open_tab("/?sleeper=otto"))
  play(otto, [[]])
  otto.click("Start the night over")

  // Nell's whole night is played in another tab, while Otto's question is still open.
  play(nell, [[], [], [], []])
  otto.click("Start over")
  expect otto.is_visible("Dream 1 of 4")
  nell.reload()
  expect nell.texts(css(".morning h2")) == ["It's only a bridge"]
  expect nell.texts(css(".album .seen b")) == ["It's only a bridge"]
}

test "no control in one head reaches into another" {
  names = ["nell", "otto", "juno"]
  var others = names.map(name => open_tab("/?sleeper={name}"))
  for other in others { play(other, [[]]) }
  tab = others.remove(each(0..3))
  screens = others.map(other => other.screen())

  tab.click("Haul the {tab.texts(css(".tile.onstage b"))[0].lower_ascii()} off")
  play(tab, [[]])
  tab.click("Start the night over")
  tab.click("Start over")
  expect tab.is_visible("Dream 1 of 4")
  expect others.map(other => other.screen()) == screens
}

test "an address that names nobody opens the lobby" {
  expect open_tab("/?sleeper=macbeth").is_visible("Whose head tonight?")
}

test "the rules open and close, and the coaching note goes after the first change" {
  tab = open_nell()
  tab.click("How to play")
  expect tab.is_visible("The roles choose in order.")
  for topic in ["Send on", "six stagings", "jammed prop", "Meet par", "crew's report"] {
    expect tab.has_text(css("dialog"), topic)
  }

  tab.press("escape")
  expect not tab.is_visible("The roles choose in order.")
  expect tab.is_visible(css(".coaching"))
  play(tab, [[]])
  expect not tab.is_visible(css(".coaching"))
}

test "Otto's and Juno's nights can be played through to their breakthroughs" {
  tab = open_tab("/?sleeper=otto")
  play(tab, [["overcoat off", "suitcase off"], ["teapot off"]])
  play(tab, [["bicycle on", "candle on", "lighthouse on"], ["drum on"]])
  expect tab.texts(css(".morning h2")) == ["The ten o'clock ferry"]

  tab.visit("/?sleeper=juno")
  play(tab, [["moon off"], ["bicycle off", "trumpet off", "overcoat on"]])
  play(tab, [["overcoat off", "radio on", "rowboat on"], ["radio off", "teapot on", "wardrobe on"]])
  expect tab.texts(css(".morning h2")) == ["Hand up"]
  expect tab.count(css(".thought")) == 5
}

test "clicking about at random breaks nothing" {
  set_time_limit(120s)
  open_tab("/?sleeper={each("nell", "otto", "juno")}").run_random_steps(80)
}
