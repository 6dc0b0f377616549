import test_tabs { BrowserTab, css, open_tab, wait }
import ../art/theater_art { outline }
import ./helpers { open_nell, play, pull_curtain }

with test_tabs

test "hauling takes moves, a fourth is refused, and hauling back returns one" {
  tab = open_nell()
  expect tab.texts(css(".tile.onstage b")) == ["Teapot", "Wardrobe"]
  for label in ["wardrobe off", "moon on", "drum on", "radio on"] { tab.click("Haul the {label}") }
  expect tab.is_visible("No moves left. Haul something back, or raise the curtain.")
  expect tab.texts(css(".moves")) == ["0 moves left"]
  expect tab.texts(css(".tile.onstage b")) == ["Teapot", "Moon", "Drum"]
  expect tab.texts(css(".tile em")) == ["onstage", "hauled on", "hauled on", "hauled off"]
  tab.click("Haul the moon off")
  expect tab.texts(css(".moves")) == ["1 move left"]
  expect tab.count(css(".hand.spent")) == 2
}

test "a fifth prop is refused, and costs nothing" {
  tab = open_nell()
  for label in ["moon on", "drum on", "radio on"] { tab.click("Haul the {label}") }
  expect tab.is_visible("The stage holds four props. Haul one off first.")
  expect tab.texts(css(".moves")) == ["1 move left"]
}

fn is_drawn_at(tab: BrowserTab, prop: Str, x: Int) -> Bool {
  style = tab.attribute(css(".actor.onstage[data-prop={prop}]"), "style") else ""
  style.contains(" {x}px")
}

test "the cards and the stage follow the cast as props come and go" {
  tab = open_nell()
  expect tab.texts(css(".billing")) == ["Wardrobe 10/10", "Teapot 2/10", "Nobody", "Nobody"]
  expect tab.texts(css(".met")) == ["huge", "boxy", "dread"]
  expect is_drawn_at(tab, "wardrobe", 156) and is_drawn_at(tab, "teapot", 372)

  tab.click(css(".actor[data-prop=wardrobe]"))
  tab.click("Haul the trumpet on")
  expect tab.texts(css(".billing")) == ["Teapot 0/10", "Trumpet 8/10", "Nobody", "Nobody"]
  expect tab.texts(css(".met")) == ["long", "daring"]
  expect tab.texts(css(".forecast"))[..3]
    == ["Too weak to stir anything.", "Stirs daring: The stolen solo", "No prop is left for it."]
  expect tab.count(css(".actor.onstage")) == 2
  expect is_drawn_at(tab, "teapot", 156) and is_drawn_at(tab, "trumpet", 372)
}

test "a dream tells what each prop did, and the memory or the flop that came of it" {
  tab = open_nell()
  for label in ["wardrobe off", "trumpet on"] { tab.click("Haul the {label}") }
  tab.click("Raise the curtain")
  wait(4s)
  expect tab.texts(css(".line")) == [
    "The teapot clears its throat, and asks who Nell is again.",
    "The trumpet waits by the window with its engine running.",
  ]
  expect tab.texts(css(".flop"))[0] == "It keeps stopping to offer everyone tea."
  expect tab.texts(css(".memory b")) == ["The stolen solo"]
  expect tab.count(css("[data-prop=teapot] .judge, [data-prop=trumpet] .escape")) == 2
  expect tab.attribute(css(".stirring"), "data-feeling") == "daring"
}

test "props can't be moved in a dream, and are still there after it, with three new moves" {
  tab = open_nell()
  tab.click("Haul the moon on")
  pull_curtain(tab)
  tab.click(css(".actor[data-prop=moon]"))
  tab.click("Change the scene")
  expect tab.is_visible("Dream 2 of 4") and tab.is_visible("High Tide on Main Street")
  expect tab.texts(css(".tile.onstage b")) == ["Teapot", "Moon", "Wardrobe"]
  expect tab.texts(css(".moves")) == ["3 moves left"]
}

test "a well-run night ends in the breakthrough, and can be played again" {
  tab = open_nell()
  play(tab, [["wardrobe off"], [], ["trumpet on"], ["rowboat on"]])
  expect tab.texts(css(".morning h2")) == ["Her name on the drawing"]
  expect tab.texts(css(".echoes b")) == ["Gran's kitchen", "The stolen solo", "Her first bridge"]
  tab.click("Play this night again")
  expect tab.is_visible("Dream 1 of 4")
  expect tab.texts(css(".tile.onstage b")) == ["Teapot", "Wardrobe"]
}

test "a night that stirs nothing ends in a morning that cites nothing" {
  tab = open_nell()
  play(tab, [["wardrobe off"], ["teapot off"], [], []])
  expect tab.texts(css(".morning h2")) == ["Five past nine"]
  expect tab.count(css(".echoes b, .thought")) == 0
}

test "a mixed night's morning tells and draws only the memories that led it" {
  tab = open_nell()
  play(tab, [[], [], [], ["candle on"]])
  expect tab.texts(css(".morning h2")) == ["Next slide, please"]
  expect tab.texts(css(".echoes b")) == ["Hide-and-seek", "The party nobody came to"]
  expect tab.count(css(".thought")) == 2
  expect tab.count(css(".thought[data-prop=wardrobe], .thought[data-prop=candle]")) == 2
  expect tab.attribute(css(".bedroom"), "aria-label") == "Nell wakes up looking afraid"
  expect tab.texts(css(".report")) == [
    "You stirred 1 of the 3 memories that Nell needed, and the dread of the wardrobe and the candle."
      + " In the end, dread won out.",
  ]
  expect tab.texts(css(".album .seen b")) == ["Next slide, please"]
  tab.click("Choose another sleeper")
  expect tab.is_visible("See Nell's morning")
}

test "the morning gives each cited memory its own echo, picture and color" {
  tab = open_nell()
  play(tab, [["wardrobe off"], [], ["trumpet on"], ["rowboat on"]])
  expect tab.texts(css(".echoes span")) == [
    "She warms the pot first, and works out how to tell it plainly.",
    "She hums eight bars that she once stood up for.",
    "She looks at her drawing, and remembers how much she wanted this.",
  ]
  for (prop, feeling) in [("teapot", "comfort"), ("trumpet", "daring"), ("rowboat", "longing")] {
    expect tab.count(css(".echoes [data-feeling={feeling}] [data-art={prop}]")) == 1
    expect tab.count(css(".thought [data-art={prop}]")) == 1
  }

  expect tab.count(css("[data-art]")) == 6
}

test "inspecting a match shows every prop's points, and why it did or didn't get the part" {
  tab = open_nell()
  for label in ["radio on", "candle on"] { tab.click("Haul the {label}") }
  tab.click("Inspect The Fire Escape: Candle 2/10")
  expect tab.texts(css(".candidate"))[..5] == ["Candle", "Radio", "Teapot", "Wardrobe", "Bicycle"]
  expect tab.texts(css(".total")).join(" ") == "2 2 2 2 10 8 5 5 4 4 4 2"
  expect tab.texts(css(".verdict"))[..5] == [
    "Gets the part", "Tied, but later in the alphabet", "Tied, but later in the alphabet",
    "Already cast as The Boss", "In the wings",
  ]
  tab.click("Close")

  pull_curtain(tab)
  tab.click("Inspect The Boss: Wardrobe 10/10")
  expect tab.texts(css(".points"))[..9].join(", ")
    == "huge +4, boxy +3, dread +3, small +0, tall +0, dread +3, small +0, boxy +3, longing +0"
  expect tab.texts(css(".verdict"))[..2] == ["Gets the part", "Outscored"]
}

test "an inspected match uses this sleeper's associations, and names the role that took each prop" {
  tab = open_tab("/?sleeper=juno")
  tab.click("Inspect The Hall Pass: Trumpet 7/10")
  expect tab.texts(css(".candidate"))[..5] == ["Trumpet", "Bicycle", "Drum", "Moon", "Candle"]
  expect tab.texts(css(".total")).join(" ") == "7 5 2 0 7 5 4 4 3 3 2 0"
  expect tab.texts(css(".verdict"))[..5] == [
    "Gets the part", "Already cast as The Cubbyhole", "Already cast as Theo",
    "Already cast as The Principal", "In the wings",
  ]

  tab.visit("/?sleeper=otto")
  tab.click("Inspect The Stout Porter: Nobody")
  expect tab.texts(css(".total")).join(" ") == "5 4 4 10 8 5 4 2 2 2 2 2"
  expect tab.texts(css(".verdict"))[..4] == [
    "Already cast as The Waiting Room", "Already cast as The Inspector",
    "Already cast as The Night Train", "In the wings",
  ]
}

test "the shelves and the call sheet give this sleeper's associations" {
  tab = open_tab("/?sleeper=otto")
  expect tab.texts(css(".shelf h3, .shelf b")).join(" ")
    == "comfort Candle Radio Wardrobe daring Drum Moon Rowboat"
      + " longing Trumpet Bicycle Lighthouse dread Teapot Overcoat Suitcase"
  expect tab.texts(css(".tile.onstage small")) == ["small round", "medium tall", "medium boxy"]
  expect tab.attribute("Haul the teapot off", "data-tip") == "Mother's teapot"
  expect tab.texts(css(".needed + b")) == ["Candle", "Drum", "Bicycle", "Lighthouse"]
  expect tab.texts(css(".needs b")) == [
    "Felix on the handlebars",
    "The winter the lights failed",
    "Two flashes for goodnight",
    "Counting in the band",
  ]
}

test "the call sheet ticks off a memory once its dream has played, and not before" {
  tab = open_nell()
  tab.click("Haul the trumpet on")
  expect tab.texts(css(".needs b")) == ["Gran's kitchen", "The stolen solo", "Her first bridge"]
  expect tab.count(css(".stirred")) == 0 and tab.count(css(".needed")) == 3

  play(tab, [[], ["lighthouse on"]])
  expect tab.texts(css(".needs .stirred b")) == ["Gran's kitchen", "The stolen solo"]
  expect tab.texts(css(".dreads b")) == ["Hide-and-seek"]
  expect tab.texts(css(".others b")) == ["Two hundred and twelve steps"]
  expect tab.count(css(".needed")) == 1
}

test "the running order keeps a played dream's cast, and forecasts the rest" {
  tab = open_nell()
  play(tab, [[]])
  tab.click("Haul the wardrobe off")
  tab.click("See the dreams ahead")
  expect tab.texts(css("dialog .role:first-child .billing"))
    == ["Wardrobe 10/10", "Teapot 10/10", "Teapot 5/10", "Teapot 0/10"]
  expect tab.texts(css(".dream-title"))[..2]
    == ["Dream 1: The Meeting That Never Ends (played)", "Dream 2: High Tide on Main Street"]
}

test "a morning is counted once, and only for its own sleeper" {
  tab = open_nell()
  for _ in 0..2 {
    play(tab, [["wardrobe off"], [], ["trumpet on"], ["rowboat on"]])
    tab.click("Play this night again")
  }

  tab.click("Stagehands of the Night")
  expect tab.texts(css(".record"))[..2]
    == ["★ Breakthrough · 1 of 6 mornings seen", "A restless night · 0 of 6 mornings seen"]
}

test "starting over in the middle of a night asks first" {
  tab = open_nell()
  play(tab, [[]])
  tab.click("Start the night over")
  tab.click("Cancel")
  expect tab.is_visible("Dream 2 of 4")
  tab.click("Start the night over")
  tab.click("Start over")
  expect tab.is_visible("Dream 1 of 4")
}

test "starting over in one head leaves the other nights, and the album, as they were" {
  (nell, otto) = (open_nell(), open_tab("/?sleeper=otto"))
  play(otto, [[]])
  otto.click("Start the night over")

  // Nell's whole night is played in another tab, while Otto's question is still open.
  play(nell, [[], [], [], []])
  otto.click("Start over")
  expect otto.is_visible("Dream 1 of 4")
  nell.reload()
  expect nell.texts(css(".morning h2")) == ["It's only a bridge"]
  expect nell.texts(css(".album .seen b")) == ["It's only a bridge"]
}

test "no control in one head reaches into another" {
  names = ["nell", "otto", "juno"]
  var others = names.map(name => open_tab("/?sleeper={name}"))
  for other in others { play(other, [[]]) }
  tab = others.remove(each(0..3))
  screens = others.map(other => other.screen())

  tab.click("Haul the {tab.texts(css(".tile.onstage b"))[0].lower_ascii()} off")
  play(tab, [[]])
  tab.click("Start the night over")
  tab.click("Start over")
  expect tab.is_visible("Dream 1 of 4")
  expect others.map(other => other.screen()) == screens
}

test "an address that names nobody opens the lobby" {
  expect open_tab("/?sleeper=macbeth").is_visible("Whose head tonight?")
}

test "the prompter speaks when asked, follows the hauls, and is quiet again in the next change" {
  tab = open_nell()
  tab.click("Ask the prompter")
  expect tab.is_visible("Psst. Try it with just the teapot onstage.")
  tab.click("Haul the wardrobe off")
  expect tab.is_visible("That'll do nicely, chief. Take it up.")
  play(tab, [["wardrobe on"]])
  expect not tab.screen().contains("too late")
  tab.click("Ask the prompter")
  expect tab.screen().contains("too late")
}

test "the rules open and close, and the coaching note goes after the first change" {
  tab = open_nell()
  tab.click("How to play")
  expect tab.is_visible("The roles choose in order.")
  for topic in ["Send on", "six stagings", "jammed prop", "Meet par", "crew's report"] {
    expect tab.has_text(css("dialog"), topic)
  }

  tab.press("escape")
  expect not tab.is_visible("The roles choose in order.")
  expect tab.is_visible(css(".coaching"))
  play(tab, [[]])
  expect not tab.is_visible(css(".coaching"))
}

test "a prop stirs its own feeling, and not its role's" {
  tab = open_nell()
  play(tab, [["wardrobe off"]])
  tab.click("Haul the rowboat on")
  expect tab.is_visible("Inspect The Great Eel: Rowboat 7/10")
  expect tab.is_visible("Stirs longing: Her first bridge")
  pull_curtain(tab)
  wait(3s)
  expect tab.texts(css(".memory .eyebrow")) == ["It stirs comfort", "It stirs longing"]
  expect tab.attribute(css("[data-prop=rowboat] .stirring"), "data-feeling") == "longing"
}

test "Otto's and Juno's nights can be played through to their breakthroughs" {
  tab = open_tab("/?sleeper=otto")
  play(tab, [["overcoat off", "suitcase off"], ["teapot off"]])
  play(tab, [["bicycle on", "candle on", "lighthouse on"], ["drum on"]])
  expect tab.texts(css(".morning h2")) == ["The ten o'clock ferry"]

  tab.visit("/?sleeper=juno")
  play(tab, [["moon off"], ["bicycle off", "trumpet off", "overcoat on"]])
  play(tab, [["overcoat off", "radio on", "rowboat on"], ["radio off", "teapot on", "wardrobe on"]])
  expect tab.texts(css(".morning h2")) == ["Hand up"]
  expect tab.count(css(".thought")) == 5
}

test "clicking about at random breaks nothing" {
  set_time_limit(120s)
  open_tab("/?sleeper={each("nell", "otto", "juno")}").run_random_steps(80)
}

test "each dream hangs its own backdrop, and chalks out what its roles want" {
  tab = open_tab("/?sleeper=juno")
  expect tab.texts(css(".backdrop text")) == ["Well?"]
  play(tab, [[]])
  expect tab.count(css(".backdrop text")) == 0
  giraffe = css("[data-feeling=comfort] .chalk")
  expect tab.attribute(giraffe, "d") == outline(:tall)
  expect tab.attribute(giraffe, "transform") == "scale(2.05)"
}

test "a match of exactly six is marked as convincing, and one of five isn't" {
  tab = open_nell()
  tab.click("See the dreams ahead")
  tab.click("Inspect The Last Dry Spot: Teapot 10/10")
  expect tab.texts(css(".convincing")) == ["10", "6"]
  tab.press("escape")
  expect tab.count(css(".convincing")) == 0 and tab.is_visible("Tonight's running order")
}
