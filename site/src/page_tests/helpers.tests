// What the page's tests share.
import test_tabs { BoundingBox, BrowserTab, css, open_blank_tab, open_tab, wait }
import ../plain_game { all_stagings }

// Opens Nell's first staging, and pulls the curtain that many times without hauling anything. Tabs
// share a save only if they're in the same browser.
pub fn open_nell(pulls: Int = 0, browser: Str = "tab") -> BrowserTab {
  tab = open_tab("/?sleeper=nell", browser: browser)
  for _ in 0..pulls { pull_curtain(tab) }
  tab
}

// This is for tests that measure the layout, so nothing is animated.
pub fn open_in_window(address: Str, size: (Int, Int), has_touch_screen: Bool = true) -> BrowserTab {
  tab = open_blank_tab()
  if has_touch_screen { tab.add_touch_screen() }
  tab.set_reduced_motion(true)
  tab.resize(size.0, size.1)
  tab.visit(address)
  tab
}

// The wait outlasts the pause that guards against a double click.
pub fn pull_curtain(tab: BrowserTab) {
  tab.click(css("#curtain"))
  wait(1s)
}

// Plays a dream after each list of hauls.
pub fn play(tab: BrowserTab, changes: List<List<Text>>) {
  for hauls in changes {
    for label in hauls { tab.click("Haul the {label}") }
    pull_curtain(tab)
    pull_curtain(tab)
  }
}

const save_key = "stagehands"

pub fn read_save(tab: BrowserTab) -> Text {
  tab.stored(:local, save_key) else panic("nothing was saved")
}

// The page takes this for another tab's save, unless it isn't heard, as by a tab that's frozen.
pub fn write_save(tab: BrowserTab, save: Str, is_heard: Bool = true) {
  tab.store(:local, save_key, save, is_heard: is_heard)
}

pub fn lobby_with(save: Str) -> BrowserTab {
  tab = open_blank_tab()
  write_save(tab, save)
  tab.visit("/")
  tab
}

pub const damage_notice = "Your save is damaged. Whatever couldn't be read begins afresh."

pub fn window_of(size: (Int, Int)) -> BoundingBox {
  BoundingBox { x: 0.0, y: 0.0, width: F64(size.0), height: F64(size.1) }
}

// The browser lays things out in fractions of a pixel, and scrolls by whole ones.
pub fn lies_within(inner: BoundingBox, outer: BoundingBox) -> Bool {
  inner.x > outer.x - 0.5
    and inner.y > outer.y - 0.5
    and inner.x + inner.width < outer.x + outer.width + 0.5
    and inner.y + inner.height < outer.y + outer.height + 0.5
}

pub const nell_3 = "/?sleeper=nell&staging=3"

// Two ways to win that staging, in six moves and in its par of five.
pub const nell_3_in_six: List<List<Text>> = [
  ["moon on", "moon off", "wardrobe off"],
  ["teapot on", "rowboat on"],
  ["candle off"],
  ["teapot off", "trumpet on"],
]

pub const nell_3_in_five: List<List<Text>> = [
  ["moon on", "moon off", "wardrobe off"],
  ["teapot on", "rowboat on"],
  ["candle off"],
  ["trumpet on"],
]

// The morning's title, and then its moves, par and best.
pub fn result_shown(tab: BrowserTab) -> Text {
  tab.texts(css(".morning h2, .score dd")).join(" | ")
}

// What the lobby says of each staging, where that's more than its par.
pub fn progress_shown(lobby: BrowserTab) -> List<Text> {
  var lines = List<Text>()
  for at, link in lobby.texts(css(".stagings a")) {
    staging = all_stagings[at]
    more = link.replace("Staging {staging.number} Par {staging.par()}", "").replace(" ·", "")
    if more != "" { lines.push("{staging.sleeper.name} {staging.number}:{more}") }
  }

  lines
}

// Nell 3 is under way with a best of 5, and so is Otto 3, with none.
pub fn two_nights_and_a_best() -> Text {
  tab = open_tab(nell_3, browser: "other")
  play(tab, nell_3_in_five)
  tab.click("Play this night again")
  tab.click("Haul the moon on")
  tab.visit("/?sleeper=otto&staging=3")
  pull_curtain(tab)
  read_save(tab)
}

pub fn expect_focus_in_sight(tab: BrowserTab) {
  focus = tab.bounding_box(css(":focus"))
  expect not focus.overlaps(tab.bounding_box(css(".scene")))
  expect not focus.overlaps(tab.bounding_box(css(".cues"))) or tab.is_focused(css("#curtain"))
}
