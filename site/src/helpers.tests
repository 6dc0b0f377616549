import test_tabs { BrowserTab, css, open_blank_tab, wait }

// The wait outlasts the pause that guards against a double click.
pub fn pull_curtain(tab: BrowserTab) {
  tab.click(css("#curtain"))
  wait(1s)
}

// Plays a dream after each list of hauls.
pub fn play(tab: BrowserTab, changes: List<List<Text>>) {
  for hauls in changes {
    for label in hauls { tab.click("Haul the {label}") }
    pull_curtain(tab)
    pull_curtain(tab)
  }
}

pub fn lobby_with(save: Str) -> BrowserTab {
  tab = open_blank_tab()
  tab.store(:local, "stagehands", save)
  tab.visit("/")
  tab
}

pub const damage_notice = "Your save is damaged. Whatever couldn't be read begins afresh."
