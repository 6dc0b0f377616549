import test_tabs { BrowserTab, css, wait }

// The wait outlasts the pause that guards against a double click.
pub fn pull_curtain(tab: BrowserTab) {
  tab.click(css("#curtain"))
  wait(1s)
}

// Plays a dream after each list of hauls.
pub fn play(tab: BrowserTab, changes: List<List<Text>>) {
  for hauls in changes {
    for label in hauls { tab.click("Haul the {label}") }
    pull_curtain(tab)
    pull_curtain(tab)
  }
}
