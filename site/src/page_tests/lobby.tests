// The lobby, and the addresses that lead to it or to a staging.
import test_tabs { css, open_tab }
import ../plain_game { all_stagings }
import ./helpers {
  damage_notice, lobby_with, open_nell, play, progress_shown, two_nights_and_a_best,
}

with test_tabs

test "with no save, the lobby shows eighteen pars and nothing more, and each opens its staging" {
  tab = open_tab("/")
  pars = [3, 6, 5, 6, 6, 8, 7, 6, 7, 8, 8, 8, 10, 9, 10, 10, 11, 11]
  expect tab.texts(css(".stagings a"))
    == List.filled_by(18, at => "Staging {at % 6 + 1} Par {pars[at]}")
  expect not tab.screen().contains("★")
  for at, staging in all_stagings {
    tab.click(css(".sleepers > :nth-child({at / 6 + 1}) li:nth-child({at % 6 + 1}) a"))
    expect tab.texts(css("h1")) == ["{staging.sleeper.label}'s night, staging {staging.number}"]
    tab.back()
  }
}

test "the lobby shows which stagings are under way, and no star for a best that's over par" {
  tab = lobby_with(two_nights_and_a_best())
  expect progress_shown(tab) == ["nell 3: Best 5 ★ under way", "otto 3: under way"]
  expect not tab.is_visible(damage_notice)
  tab.click("Begin Nell's night")
  play(tab, [["wardrobe off"], [], ["trumpet on"], ["rowboat on", "moon on"]])
  tab.click("Choose another sleeper")
  expect progress_shown(tab)
    == ["nell 1: Best 4", "nell 3: Best 5 ★ under way", "otto 3: under way"]
}

test "the lobby highlights the first sleeper who has had no breakthrough" {
  tab = open_tab("/")
  expect tab.texts(css(".primary")) == ["Begin Nell's night"]
  tab.click("Begin Nell's night")
  play(tab, [["wardrobe off"], [], ["trumpet on"], ["rowboat on"]])
  tab.click("Choose another sleeper")
  expect tab.texts(css(".primary")) == ["Begin Otto's night"]
}

test "an address with no staging means the first, and one with an unknown staging opens the lobby" {
  tab = open_nell()
  tab.click("Haul the moon on")
  tab.visit("/?sleeper=nell&staging=1")
  expect tab.is_visible("Staging 1") and tab.is_visible("2 moves left")
  for unknown in ["7", "0", "x", "", "-1", "3.0", "99999999999999999999"] {
    tab.visit("/?sleeper=nell&staging={unknown}")
    expect tab.is_visible("Whose head tonight?")
  }
}

test "an address that names nobody opens the lobby" {
  expect open_tab("/?sleeper=macbeth").is_visible("Whose head tonight?")
}

test "so does one with no sleeper, or that spells its sleeper or its staging another way" {
  query = each("?staging=3", "?sleeper=Nell", "?sleeper=nell&staging=03")
  expect open_tab("/{query}").is_visible("Whose head tonight?")
}
