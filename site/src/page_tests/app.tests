import test_tabs { css, open_tab }
import ./helpers { open_nell, play }

with test_tabs

test "starting over in the middle of a night asks first" {
  tab = open_nell()
  play(tab, [[]])
  tab.click("Start the night over")
  tab.click("Cancel")
  expect tab.is_visible("Dream 2 of 4")
  tab.click("Start the night over")
  tab.click("Start over")
  expect tab.is_visible("Dream 1 of 4")
}

test "starting over in one head leaves the other nights, and the album, as they were" {
  (nell, otto) = (open_nell(), open_tab("/?sleeper=otto"))
  play(otto, [[]])
  otto.click("Start the night over")

  // Nell's whole night is played in another tab, while Otto's question is still open.
  play(nell, [[], [], [], []])
  otto.click("Start over")
  expect otto.is_visible("Dream 1 of 4")
  nell.reload()
  expect nell.texts(css(".morning h2")) == ["It's only a bridge"]
  expect nell.texts(css(".album .seen b")) == ["It's only a bridge"]
}

test "no control in one head reaches into another" {
  names = ["nell", "otto", "juno"]
  var others = names.map(name => open_tab("/?sleeper={name}"))
  for other in others { play(other, [[]]) }
  tab = others.remove(each(0..3))
  screens = others.map(other => other.screen())

  tab.click("Haul the {tab.texts(css(".tile.onstage b"))[0].lower_ascii()} off")
  play(tab, [[]])
  tab.click("Start the night over")
  tab.click("Start over")
  expect tab.is_visible("Dream 1 of 4")
  expect others.map(other => other.screen()) == screens
}

test "an address that names nobody opens the lobby" {
  expect open_tab("/?sleeper=macbeth").is_visible("Whose head tonight?")
}

test "the rules open and close, and the coaching note goes after the first change" {
  tab = open_nell()
  tab.click("How to play")
  expect tab.is_visible("The roles choose in order.")
  for topic in ["Send on", "six stagings", "jammed prop", "Meet par", "crew's report"] {
    expect tab.has_text(css("dialog"), topic)
  }

  tab.press("escape")
  expect not tab.is_visible("The roles choose in order.")
  expect tab.is_visible(css(".coaching"))
  play(tab, [[]])
  expect not tab.is_visible(css(".coaching"))
}

test "clicking about at random breaks nothing" {
  set_time_limit(120s)
  open_tab("/?sleeper={each("nell", "otto", "juno")}").run_random_steps(80)
}
