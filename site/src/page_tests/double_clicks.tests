// The second half of a double click mustn't press whatever the first half brought under it.
import test_tabs { css, wait }
import ./helpers { open_in_window, open_nell, play, pull_curtain }

with test_tabs

test "a double click on the curtain skips nothing" {
  tab = open_nell()
  tab.double_click("Raise the curtain")
  wait(1s)
  tab.double_click("Change the scene")
  expect tab.is_visible("Dream 2 of 4") and tab.is_visible("Raise the curtain")
}

test "for 600 ms after the curtain, even a key can't pull it or start over, but a prop can be hauled" {
  tab = open_nell(pulls: 1)
  tab.click("Change the scene")
  wait(550ms)
  for control in ["Raise the curtain", "Start the night over"] { tab.press_in(control, "enter") }
  expect tab.is_visible("Raise the curtain") and not tab.is_visible("Start this night over?")
  tab.click("Haul the moon on")
  expect tab.is_visible("2 moves left")

  // The presses that were ignored haven't made the pause any longer.
  wait(100ms)
  tab.press_in(each("Raise the curtain", "Start the night over"), "enter")
  expect tab.is_visible("Quiet, please") or tab.is_visible("Start this night over?")
}

test "the morning can't be thrown away in the moment that it appears" {
  tab = open_nell()
  play(tab, [[], [], []])
  pull_curtain(tab)
  tab.click("Let Nell wake")
  tab.click("Play this night again")
  expect tab.texts(css(".morning h2")) == ["It's only a bridge"]
}

test "nor can it be left by a link in that moment" {
  tab = open_nell()
  play(tab, [[], [], []])
  pull_curtain(tab)
  tab.click("Let Nell wake")
  expect tab.count(css(".morning a:not([inert])")) == 0
  wait(1s)
  expect tab.count(css(".morning a:not([inert])")) == 2
}

test "the second half of a double click on Send on doesn't press what was behind the sheet" {
  set_time_limit(120s)
  tab = open_in_window("/?sleeper=nell", (390, 700), has_touch_screen: false)
  tab.press_in("Inspect The Boss: Wardrobe 10/10", "enter")
  prop = each("Lighthouse", "Suitcase", "Rowboat", "Radio", "Drum")
  tab.double_click("Send on the {prop.lower_ascii()}")
  wait(1s)
  expect tab.texts(css(".tile.onstage b")).sorted() == [prop, "Teapot"]
  expect tab.is_focused(css(".role:first-child .billing"))
  tab.click("Haul the teapot off")
  expect tab.is_visible("0 moves left")
}

test "keys still work while clicks are ignored after Send on, even from a sorted match" {
  tab = open_in_window("/?sleeper=juno", (360, 740))
  tab.tap("Inspect The Hall Pass: Trumpet 7/10")
  tab.type(css("dialog select"), "Prop, descending")
  expect tab.texts(css(".candidate"))[2] == "Teapot"
  tab.tap("Send on the teapot")
  expect tab.texts(css(".billing")) == ["Moon 7/10", "Drum 10/10", "Bicycle 4/10", "Teapot 4/10"]
  expect tab.is_visible("1 move left") and tab.count(css("dialog")) == 0
  tab.press("enter")
  expect tab.is_visible("Casting The Hall Pass") and tab.count(css(".shield")) == 1
}

test "clicks are ignored for half a second after Send on" {
  tab = open_nell()
  tab.click("Inspect The Boss: Wardrobe 10/10")
  tab.click("Send on the rowboat")
  wait(450ms)
  expect tab.count(css(".shield")) == 1
  wait(100ms)
  expect tab.count(css(".shield")) == 0
}
