import test_tabs { BrowserTab, css, open_tab }
import ./helpers

with test_tabs

fn nell_after(pulls: Int, browser: Str = "tab") -> BrowserTab {
  tab = open_tab("/?sleeper=nell", browser: browser)
  for _ in 0..pulls { helpers.pull_curtain(tab) }
  tab
}

// Gives the tab another's save without telling it, as happens to one that's frozen.
fn miss_save(tab: BrowserTab, other: BrowserTab) {
  tab.store(:local, "stagehands", other.stored(:local, "stagehands"), is_heard: false)
}

test "an old morning's button doesn't throw away the night that another tab has begun" {
  tab = nell_after(8)
  miss_save(tab, nell_after(4, browser: "other"))
  tab.click("Play this night again")
  tab.reload()
  expect tab.is_visible("Dream 3 of 4")
}

test "ending an old dream doesn't raise the curtain on the scene that another tab is setting" {
  tab = nell_after(1)
  miss_save(tab, nell_after(4, browser: "other"))
  tab.click("Change the scene")
  tab.reload()
  expect tab.is_visible("Dream 3 of 4") and tab.is_visible("Raise the curtain")
}
