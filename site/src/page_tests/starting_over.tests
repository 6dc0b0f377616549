// Starting over asks first, and like any other control it touches only its own night.
import test_tabs { css, open_tab }
import ./helpers { nell_3, open_nell, play, progress_shown, pull_curtain }

with test_tabs

test "starting over in the middle of a night asks first" {
  tab = open_nell()
  play(tab, [[]])
  tab.click("Start the night over")
  tab.click("Cancel")
  expect tab.is_visible("Dream 2 of 4")
  tab.click("Start the night over")
  tab.click("Start over")
  expect tab.is_visible("Dream 1 of 4")
}

test "so does starting over during a dream, which brings back the staging's opening" {
  tab = open_tab("/?sleeper=otto&staging=2")
  tab.click("Haul the moon off")
  pull_curtain(tab)
  tab.click("Start the night over")
  expect tab.is_visible("Start this night over?") and tab.is_visible("Quiet, please")
  tab.click("Start over")
  expect tab.texts(css(".show h2")) == ["The Court of Herrings"]
  expect tab.texts(css(".tile.onstage b")).sorted() == ["Bicycle", "Moon", "Rowboat", "Wardrobe"]
  expect tab.texts(css(".tile.jammed b")) == ["Bicycle"]
  expect tab.texts(css(".count p")) == ["3 moves left", "0 so far · par 6"]
  tab.click("Stagehands of the Night")
  expect tab.is_visible("Whose head tonight?") and progress_shown(tab).is_empty()
}

test "starting over in one head leaves the other nights, and the album, as they were" {
  (nell, otto) = (open_nell(), open_tab("/?sleeper=otto"))
  play(otto, [[]])
  otto.click("Start the night over")

  // Nell's whole night is played in another tab, while Otto's question is still open.
  play(nell, [[], [], [], []])
  otto.click("Start over")
  expect otto.is_visible("Dream 1 of 4")
  nell.reload()
  expect nell.texts(css(".morning h2")) == ["It's only a bridge"]
  expect nell.texts(css(".album .seen b")) == ["It's only a bridge"]
}

test "two of a sleeper's stagings keep their own nights, in two tabs, and share an album" {
  (first, third) = (open_nell(), open_tab(nell_3))
  play(third, [[]])
  third.click("Start the night over")
  play(first, [[], [], [], []])
  third.click("Start over")
  expect third.is_visible("Dream 1 of 4") and third.is_visible("The Forest of Pencils")
  play(third, [[], [], [], []])
  first.reload()
  expect first.texts(css(".morning h2")) == ["It's only a bridge"]
  expect first.texts(css(".album .seen b")) == ["It's only a bridge", "Next slide, please"]
}

test "no control in one head reaches into another" {
  names = ["nell", "otto", "juno"]
  var others = names.map(name => open_tab("/?sleeper={name}"))
  for other in others { play(other, [[]]) }
  tab = others.remove(each(0..3))
  screens = others.map(other => other.screen())

  tab.click("Haul the {tab.texts(css(".tile.onstage b"))[0].lower_ascii()} off")
  play(tab, [[]])
  tab.click("Start the night over")
  tab.click("Start over")
  expect tab.is_visible("Dream 1 of 4")
  expect others.map(other => other.screen()) == screens
}
