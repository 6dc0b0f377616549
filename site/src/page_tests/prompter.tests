// Asking the prompter for a hint. The advice itself is tested beside the rules.
import test_tabs { css, open_tab, wait }
import ./helpers { open_nell, play, pull_curtain }

with test_tabs

test "the prompter speaks when asked, follows the hauls, and is quiet again in the next change" {
  tab = open_nell()
  tab.click("Ask the prompter")
  expect tab.is_visible("Psst. Try it with just the teapot onstage.")
  tab.click("Haul the wardrobe off")
  expect tab.is_visible("That'll do nicely, chief. Take it up.")
  play(tab, [["wardrobe on"]])
  expect not tab.screen().contains("too late")
  tab.click("Ask the prompter")
  expect tab.screen().contains("too late")
}

test "the prompter follows the staging's order, and keeps its jammed prop" {
  tab = open_tab("/?sleeper=juno&staging=6")
  tab.click("Ask the prompter")
  expect tab.is_visible("Psst. Try it with just the overcoat and the trumpet onstage.")

  tab.visit("/?sleeper=otto&staging=3")
  for label in ["moon off", "teapot off"] { tab.click("Haul the {label}") }
  tab.click("Ask the prompter")
  expect tab.has_text(css(".whisper"), "Psst.") and tab.has_text(css(".whisper"), "the trumpet")
}

test "the prompter may advise a bare stage, and can be hushed" {
  tab = open_tab("/?sleeper=otto")
  play(tab, [["overcoat off", "suitcase off"]])
  tab.click("Ask the prompter")
  expect tab.is_visible("Psst. Try a bare stage.")
  tab.click("Hush the prompter")
  expect not tab.is_visible("Psst. Try a bare stage.")
  tab.click("Haul the teapot off")
  pull_curtain(tab)
  wait(3s)
  expect tab.texts(css(".flop"))
    == List<Text>.filled(4, "The spotlight waits, but nobody comes on.")
}
