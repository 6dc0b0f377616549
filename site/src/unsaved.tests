// What the player sees when their play can't be saved.
import test_tabs { BrowserTab, css, open_tab, role }
import ./helpers { lies_within, open_on_touch_screen, window_of }

with test_tabs

const notice = "Your changes couldn't be saved on this device."

fn expect_told(tab: BrowserTab, size: (Int, Int)) {
  expect tab.has_text(role(:alert), notice)
  shown = tab.bounding_box(role(:alert))
  expect lies_within(shown, window_of(size))
  expect not shown.overlaps(tab.bounding_box(css(".scene")))
  expect not shown.overlaps(tab.bounding_box(css(".cues")))
  expect lies_within(tab.bounding_box(css(".cues")), window_of(size))
}

fn dismiss_if_possible(tab: BrowserTab) {
  if tab.is_visible("Dismiss") { tab.click("Dismiss") }
}

test "the notice leaves the cues clear, shows at each unsaved haul, and goes once they're saved" {
  set_time_limit(120s)
  size = each((390, 664), (844, 390))
  tab = open_on_touch_screen("/?sleeper=nell", size)
  tab.set_storage_full(true)
  for (haul, moves) in [("wardrobe off", "2 moves left"), ("rowboat on", "1 move left")] {
    tab.tap("Haul the {haul}")
    expect_told(tab, size)
    expect tab.is_visible(moves) and tab.is_visible("Raise the curtain")
    dismiss_if_possible(tab)
  }

  tab.set_storage_full(false)
  tab.tap("Haul the moon on")
  expect not tab.is_visible(notice)
  tab.reload()
  expect tab.texts(css(".tile.onstage b")) == ["Teapot", "Moon", "Rowboat"]
  expect tab.is_visible("0 moves left")
}

test "a tab that stays unsaved after another has saved still says so" {
  (nell, otto) = (open_tab("/?sleeper=nell"), open_tab("/?sleeper=otto"))
  nell.set_storage_full(true)
  nell.click("Haul the wardrobe off")
  dismiss_if_possible(nell)
  nell.set_storage_full(false)
  otto.click("Haul the moon on")
  nell.click("Haul the rowboat on")
  expect nell.is_visible("1 move left") and nell.is_visible(notice)
  otto.reload()
  expect otto.is_visible("2 moves left") and not otto.is_visible(notice)
}
