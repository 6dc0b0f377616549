// What the player sees when their play can't be saved.
import test_tabs { BrowserTab, css, open_tab, role, wait }
import ./helpers { lies_within, open_in_window, open_nell, pull_curtain, window_of }

with test_tabs

const notice = "Your changes couldn't be saved on this device."
const widest_with_cues_at_foot = 1152

fn expect_told(tab: BrowserTab, size: (Int, Int)) {
  expect tab.has_text(role(:alert), notice)
  shown = tab.bounding_box(role(:alert))
  expect lies_within(shown, window_of(size))
  expect not shown.overlaps(tab.bounding_box(css(".scene")))
  expect not shown.overlaps(tab.bounding_box(css(".cues")))

  // On a desktop the cues scroll with the page, whether or not there's a notice.
  cues = if size.0 > widest_with_cues_at_foot { "#curtain" } else { ".cues" }
  expect lies_within(tab.bounding_box(css(cues)), window_of(size))
}

test "with no room to save, the page says so, and a night can still be played" {
  tab = open_nell(pulls: 1)
  tab.set_storage_full(true)
  for _ in 0..7 { pull_curtain(tab) }
  expect tab.screen().contains("couldn't be saved")
  expect tab.texts(css(".morning h2")) == ["It's only a bridge"]
}

test "with no room to save, an understudy still goes on whole" {
  tab = open_nell()
  tab.set_storage_full(true)
  tab.click("Inspect The Boss: Wardrobe 10/10")
  tab.click("Send on the rowboat")
  expect tab.texts(css(".tile.onstage b")) == ["Teapot", "Rowboat"]
  expect tab.screen().contains("couldn't be saved")
}

test "a tab that couldn't save plays on, and doesn't undo another's save" {
  (tab, otto) = (open_nell(), open_tab("/?sleeper=otto"))
  tab.set_storage_full(true)
  pull_curtain(tab)
  tab.set_storage_full(false)
  otto.click("Haul the moon on")
  pull_curtain(tab)
  expect tab.is_visible("Dream 2 of 4") and tab.screen().contains("couldn't be saved")
  otto.reload()
  expect otto.is_visible("2 moves left")
}

test "the notice leaves the cues clear, shows at each unsaved haul, and goes once they're saved" {
  set_time_limit(120s)
  size = each((390, 664), (844, 390))
  tab = open_in_window("/?sleeper=nell", size)
  tab.set_storage_full(true)
  for (haul, moves) in [("wardrobe off", "2 moves left"), ("rowboat on", "1 move left")] {
    tab.tap("Haul the {haul}")
    expect_told(tab, size)
    expect tab.is_visible(moves) and tab.is_visible("Raise the curtain")
  }

  tab.set_storage_full(false)
  tab.tap("Haul the moon on")
  expect not tab.is_visible(notice)
  tab.reload()
  expect tab.texts(css(".tile.onstage b")) == ["Teapot", "Moon", "Rowboat"]
  expect tab.is_visible("0 moves left")
}

test "the notice can't be dismissed" {
  tab = open_nell()
  tab.set_storage_full(true)
  tab.click("Haul the wardrobe off")
  expect tab.texts(css(".unsaved")) == [notice]
  expect tab.count(css(".unsaved *")) == 0 and not tab.is_visible("Dismiss")
  tab.click(css(".unsaved"))
  tab.press("escape")
  wait(10m)
  expect tab.texts(css(".unsaved")) == [notice]
}

test "a tab that stays unsaved after another has saved still says so" {
  (nell, otto) = (open_nell(), open_tab("/?sleeper=otto"))
  nell.set_storage_full(true)
  nell.click("Haul the wardrobe off")
  nell.set_storage_full(false)
  otto.click("Haul the moon on")
  nell.click("Haul the rowboat on")
  expect nell.is_visible("1 move left") and nell.is_visible(notice)
  otto.reload()
  expect otto.is_visible("2 moves left") and not otto.is_visible(notice)
}

type Change = haul | send_on | pull_curtain | start_over
type Meanwhile = nothing | other_night_saved | same_night_saved | visit_to_lobby

// These are for Nell's first scene change. A dream has only the curtain to pull.
fn make_change(tab: BrowserTab, change: Change) {
  match if tab.is_visible("Quiet, please") { Change.pull_curtain } else { change } {
    :haul => tab.click(css(".tile[aria-label^='Haul the teapot']"))
    :send_on => {
      tab.click("Inspect The Boss: Wardrobe 10/10")
      tab.click("Send on the rowboat")
    }
    :pull_curtain => tab.click(css("#curtain"))
    :start_over => {
      tab.click("Start the night over")
      tab.click("Start over")
    }
  }

  wait(1s)
}

fn expect_saved_or_told(tab: BrowserTab, witness: BrowserTab) {
  expect tab.is_visible(notice) or tab.texts(css("main")) == witness.texts(css("main"))
}

test "whatever follows a failed save, the screen shows what's saved or says that it isn't" {
  set_time_limit(120s)
  (tab, witness) = (open_nell(), open_nell())
  tab.set_storage_full(true)
  make_change(tab, :haul)
  tab.set_storage_full(false)
  meanwhile = Meanwhile.all[each(0..Meanwhile.all.size)]
  match meanwhile {
    :nothing => {}
    :other_night_saved => pull_curtain(open_tab("/?sleeper=otto"))
    :same_night_saved => pull_curtain(witness)
    :visit_to_lobby => {
      tab.click("Stagehands of the Night")
      tab.back()
    }
  }

  tab.set_storage_full(each(true, false))
  make_change(tab, Change.all[each(0..Change.all.size)])
  expect_saved_or_told(tab, witness)
  tab.set_storage_full(false)
  make_change(tab, :pull_curtain)
  expect_saved_or_told(tab, witness)
  expect not tab.is_visible(notice) or meanwhile is :other_night_saved | :same_night_saved
}

test "in any window, the notice is in sight and clear of the stage and the cues after any change" {
  set_time_limit(120s)
  size = each((320, 568), (390, 664), (568, 320), (844, 390), (1024, 600), (1280, 720))
  tab = open_in_window("/?sleeper=nell", size)
  tab.set_storage_full(true)

  // The stage's foot is just above the cues, where the notice will need room.
  (stage, cues) = (tab.bounding_box(css(".scene")), tab.bounding_box(css(".cues")))
  if size.0 <= widest_with_cues_at_foot {
    tab.scroll_by(css("nav"), 0.0, stage.y + stage.height - cues.y)
  }

  tab.tap(css(".actor[data-prop=wardrobe]"))
  expect_told(tab, size)
  for change in [Change.haul, :start_over, :send_on, :pull_curtain, :pull_curtain] {
    make_change(tab, change)
    expect_told(tab, size)
  }
}

test "the notice stays in sight in the morning and in the lobby" {
  set_time_limit(120s)
  size = (390, 664)
  tab = open_in_window("/?sleeper=nell", size)
  for _ in 0..7 { pull_curtain(tab) }
  tab.set_storage_full(true)
  for control in ["Let Nell wake", "Choose another sleeper"] {
    tab.tap(control)
    wait(1s)
    expect tab.is_visible(notice) and lies_within(tab.bounding_box(role(:alert)), window_of(size))
  }
}

test "a night that's opened while play is unsaved has its stage clear of the notice" {
  set_time_limit(120s)
  size = each((320, 480), (844, 390))
  tab = open_in_window("/?sleeper=nell", size)
  tab.set_storage_full(true)
  for control in ["Haul the wardrobe off", "Stagehands of the Night", "Begin Otto's night"] {
    tab.tap(control)
    wait(1s)
  }

  expect_told(tab, size)
}
