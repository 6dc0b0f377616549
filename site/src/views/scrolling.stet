// Links and the focus scroll the page as usual. Beyond that it scrolls at just these times, and
// only as far as it has to:
// - A dream opens, or a night does while play is unsaved: to the dream's title and the stage.
// - The curtain is pulled: to the same, or to the bedroom if it's morning.
// - A prop is tapped on the stage while play is unsaved: to the stage.
// The margins that keep the stage clear of the cues are in theater.css.
import ../game
import ../rules/night { Night, Phase }
import ../story/stagings { Staging }

pub const title_id = "dream-heading"
pub const stage_id = "scene"
pub const bedroom_id = "bedroom"

// This draws nothing, and lasts for as long as the theater does.
pub view ScrollOnOpening(night: Night) {
  // A dream also opens when the player comes back to it, or another tab raises the curtain.
  task show_dream {
    run while night.phase == :dreaming

    await show_in_turn([title_id, stage_id])
  }

  // In a short window, a scene change would otherwise open with its stage under the notice.
  task show_unsaved_change {
    if night.phase == :changing and game.is_unsaved { await show_in_turn([title_id, stage_id]) }
  }
}

// A tab that's behind catches up instead, so any phase can follow any other.
pub action after_curtain(staging: Staging, was: Phase) {
  restart if running

  match (was, game.book.night_of(staging).phase) {
    (:changing, :dreaming) => {}  // A dream has opened, and `show_dream` sees to that.
    (_, :awake) => await show_in_turn([bedroom_id])
    else => await show_in_turn([title_id, stage_id])
  }
}

// The notice of unsaved play lifts the cues, which might then hide the stage.
pub action after_tap_on_stage() {
  restart if running

  if game.is_unsaved { await show_in_turn([stage_id]) }
}

// If there's no room for them all, the last one wins.
fn show_in_turn(ids: List<Text>) {
  await next_draw()
  for id in ids { Window.scroll_into_view(id) }
}
