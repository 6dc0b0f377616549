// Sending on an understudy from an inspected match, as it's done on the page.
import test_tabs { BrowserTab, css, open_tab, wait }
import ./helpers { open_nell, play, pull_curtain }

with test_tabs

fn inspect(tab: BrowserTab, role: Str) { tab.click(css("[aria-label^='Inspect {role}:']")) }

fn send_on(tab: BrowserTab, prop: Str, role: Str) {
  inspect(tab, role)
  tab.click("Send on the {prop}")
  wait(1s)
}

fn cast_shown(tab: BrowserTab) -> Text { tab.texts(css(".billing")).join(", ").replace("/10", "") }

fn moves_shown(tab: BrowserTab) -> Text { tab.texts(css(".count p")).join(", ").cut_text(" ·").0 }

// The button in a prop's row of the open sheet, or the words in its place.
fn offer_for(tab: BrowserTab, label: Str) -> Text {
  row = tab.texts(css(".candidate")).find(label) else panic("no such row")
  tab.texts(css(".send-on, .hitch"))[row]
}

fn juno_with_suitcase() -> BrowserTab {
  tab = open_tab("/?sleeper=juno")
  send_on(tab, "suitcase", "The Cubbyhole")
  tab
}

test "an understudy takes over on a full stage, the focus goes to its card, and it's saved" {
  tab = juno_with_suitcase()
  expect tab.count(css("dialog")) == 0 and tab.is_focused("Inspect The Cubbyhole: Suitcase 10/10")
  for _ in 0..2 {
    expect cast_shown(tab) == "Moon 7, Drum 10, Suitcase 10, Trumpet 7"
    expect tab.has_text("Haul the bicycle on", "hauled off")
    expect moves_shown(tab) == "1 move left, 2 so far"
    tab.reload()
  }
}

test "a prop that an understudy sends back, or that goes back on as one, returns its move" {
  tab = juno_with_suitcase()
  send_on(tab, "wardrobe", "The Cubbyhole")
  expect cast_shown(tab) == "Moon 7, Drum 10, Wardrobe 5, Trumpet 7"
  expect tab.is_visible("Haul the suitcase on") and moves_shown(tab) == "1 move left, 2 so far"
  send_on(tab, "bicycle", "The Cubbyhole")
  expect cast_shown(tab) == "Moon 7, Drum 10, Bicycle 4, Trumpet 7"
  expect moves_shown(tab) == "3 moves left, 0 so far"
}

test "with no moves left, an understudy can replace a prop that was just hauled on" {
  tab = juno_with_suitcase()
  tab.click("Haul the trumpet off")
  send_on(tab, "wardrobe", "The Cubbyhole")
  expect cast_shown(tab) == "Moon 7, Drum 10, Wardrobe 5, Nobody"
  expect moves_shown(tab) == "0 moves left, 3 so far"
}

test "if nobody has the role, the understudy just comes on" {
  tab = open_tab("/?sleeper=nell&staging=3")
  send_on(tab, "suitcase", "Nell, Aged Six")
  expect cast_shown(tab) == "Candle 5, Overcoat 2, Wardrobe 4, Suitcase 5"
  expect moves_shown(tab) == "2 moves left, 1 so far"
}

test "there's no Send on for a prop that's onstage, from the dreams ahead, or during a dream" {
  set_time_limit(120s)
  tab = open_nell()
  inspect(tab, "The Boss")
  for label in ["Wardrobe", "Teapot"] { expect offer_for(tab, label) == "Already onstage" }
  expect offer_for(tab, "Rowboat") == "Send on"
  tab.press("escape")

  tab.click("See the dreams ahead")
  for card in 0..16 {
    tab.click(css("dialog .cast:nth-of-type({card / 4 + 1}) > :nth-child({card % 4 + 1}) .billing"))
    expect tab.texts(css(".send-on, .hitch")) == List<Text>.filled(12, "Just for reading here")
    tab.press("escape")
  }

  tab.press("escape")
  pull_curtain(tab)
  inspect(tab, "The Boss")
  expect tab.texts(css(".send-on, .hitch")) == List<Text>.filled(12, "Not during a dream")
}

test "a row says if the role's player is jammed, or there are too few moves" {
  tab = juno_with_suitcase()
  inspect(tab, "The Principal")
  expect offer_for(tab, "Lighthouse") == "Not enough moves"

  tab.visit("/?sleeper=nell&staging=3")
  inspect(tab, "The Paper Plane")
  expect offer_for(tab, "Trumpet") == "The overcoat is jammed" and tab.count(css(".send-on")) == 0
}

test "a row says if its prop wouldn't get the part, even one that nobody has" {
  tab = open_tab("/?sleeper=juno")
  inspect(tab, "The Principal")
  expect offer_for(tab, "Teapot") == "Would lose to the bicycle"
  tab.press("escape")
  inspect(tab, "The Hall Pass")
  expect offer_for(tab, "Suitcase") == "Would be cast as The Cubbyhole"

  tab.visit("/?sleeper=nell")
  inspect(tab, "Her Own Name")
  expect offer_for(tab, "Trumpet") == "Would be cast as The Fire Escape"
}

test "an understudy's moves count toward the star and in the report" {
  tab = open_nell()
  send_on(tab, "rowboat", "The Boss")
  expect tab.is_visible("Inspect The Boss: Rowboat 4/10")
  play(tab, [[], [], ["trumpet on"], []])
  expect tab.texts(css(".morning h2, .score dd")) == ["Her name on the drawing", "3", "3", "3 ★"]
  expect tab.texts(css(".entry .eyebrow"))[0] == "Dream 1 · 2 moves"
  expect tab.texts(css(".primary")) == ["On to staging 2"]
}

test "an open sheet follows another tab's hauls" {
  (tab, other) = (open_tab("/?sleeper=juno"), open_tab("/?sleeper=juno"))
  inspect(tab, "The Principal")
  expect offer_for(tab, "Lighthouse") == "Send on"
  send_on(other, "suitcase", "The Cubbyhole")
  expect offer_for(tab, "Lighthouse") == "Not enough moves"
}
