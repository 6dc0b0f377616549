// A dream is the picture that the player has worked for, so nothing may hide it as it opens.
import test_tabs { css }
import ./helpers { lies_within, open_on_touch_screen, pull_curtain, window_of }

with test_tabs

test "on a phone that's held sideways, each of Nell's dreams opens with its cast in sight" {
  set_time_limit(120s)
  size = each((844, 390), (740, 360), (667, 375))
  tab = open_on_touch_screen("/?sleeper=nell", size)
  tab.tap("Haul the wardrobe off")
  for cue in ["Change the scene", "Change the scene", "Change the scene", "Let Nell wake"] {
    pull_curtain(tab)
    for target in [css(".scene"), css(".actor[data-prop=teapot]"), cue] {
      expect lies_within(tab.bounding_box(target), window_of(size))
    }

    expect not tab.bounding_box(css(".scene")).overlaps(tab.bounding_box(css(".cues")))
    pull_curtain(tab)
  }
}
