import test_tabs { BoundingBox, BrowserTab, css, open_blank_tab, wait }

// The wait outlasts the pause that guards against a double click.
pub fn pull_curtain(tab: BrowserTab) {
  tab.click(css("#curtain"))
  wait(1s)
}

// Plays a dream after each list of hauls.
pub fn play(tab: BrowserTab, changes: List<List<Text>>) {
  for hauls in changes {
    for label in hauls { tab.click("Haul the {label}") }
    pull_curtain(tab)
    pull_curtain(tab)
  }
}

pub fn lobby_with(save: Str) -> BrowserTab {
  tab = open_blank_tab()
  tab.store(:local, "stagehands", save)
  tab.visit("/")
  tab
}

pub const damage_notice = "Your save is damaged. Whatever couldn't be read begins afresh."

pub fn open_on_touch_screen(address: Str, size: (Int, Int)) -> BrowserTab {
  tab = open_blank_tab()
  tab.add_touch_screen()
  tab.set_reduced_motion(true)
  tab.resize(size.0, size.1)
  tab.visit(address)
  tab
}

pub fn window_of(size: (Int, Int)) -> BoundingBox {
  BoundingBox { x: 0.0, y: 0.0, width: F64(size.0), height: F64(size.1) }
}

// The browser lays things out in fractions of a pixel, and scrolls by whole ones.
pub fn lies_within(inner: BoundingBox, outer: BoundingBox) -> Bool {
  inner.x > outer.x - 0.5
    and inner.y > outer.y - 0.5
    and inner.x + inner.width < outer.x + outer.width + 0.5
    and inner.y + inner.height < outer.y + outer.height + 0.5
}
