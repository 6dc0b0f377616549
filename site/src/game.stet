// The state of the page, which is saved in the browser. Views read it, and change it only through
// the functions here.
import storage
import widgets/dialog
import widgets/toasts
import ./rules/logbook { Logbook, OutOfDate }
import ./rules/night { Hitch }
import ./rules/props { Prop }
import ./rules/stage { Refusal }
import ./story/stagings { Staging }
import ./views/wording { explain_hitch, explain_refusal }

// Stet's own notice would cover the cues, and stay away once it's dismissed, so the page draws one.
live saved = storage.slot("stagehands", Logbook(), from_text: logbook.salvage, shows_notice: false)

pub live book = @saved.value
pub live is_unsaved = @saved.has_failed

// This reads the same save without salvaging it, just to find out whether anything was lost.
live whole_save = storage.slot("stagehands", Logbook())

task tell_of_damage {
  run while @whole_save.is_unreadable

  toasts.show(
    "Your save is damaged. Whatever couldn't be read begins afresh.",
    kind: :warning,
    duration: 0s,
  )
}

pub fn haul(staging: Staging, prop: Prop) {
  shown = @book.night_of(staging)
  @saved.change(it => it.haul(shown, prop)) catch failure {
    match failure {
      Refusal(refusal) => toasts.show(explain_refusal(refusal), kind: :warning)
      OutOfDate(_) => catch_up()
    }
  }
}

// Returns whether the understudy went on.
pub fn send_on(staging: Staging, position: Int, understudy: Prop) -> Bool {
  shown = @book.night_of(staging)
  @saved.change(it => it.send_on(shown, position, understudy)) catch failure {
    match failure {
      Hitch(hitch) => toasts.show(explain_hitch(hitch), kind: :warning)
      OutOfDate(_) => catch_up()
    }

    return false
  }

  true
}

pub fn pull_curtain(staging: Staging) {
  shown = @book.night_of(staging)
  @saved.change(it => it.pull_curtain(shown)) catch OutOfDate(_) { catch_up() }
}

pub action start_over(staging: Staging) {
  skip if running

  shown = @book.night_of(staging)
  if shown.phase == :awake or await dialog.confirm("Start this night over?", accept: "Start over") {
    @saved.change(it => it.start_over(shown)) catch OutOfDate(_) { catch_up() }
  }
}

// A tab doesn't hear of the saves that are made while it's frozen.
fn catch_up() {
  @saved.read_again()
  toasts.show("This night has changed in another tab. Here's where it stands now.")
}
