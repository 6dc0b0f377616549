import test_tabs { BrowserTab, css, wait }

// The wait outlasts the pause that guards against a double click.
pub fn pull_curtain(tab: BrowserTab) {
  tab.click(css("#curtain"))
  wait(1s)
}
