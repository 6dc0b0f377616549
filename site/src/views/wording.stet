// Puts the rules' values into words, for the views and the toasts.
import ../rules/night { Hitch }
import ../rules/props { Prop }
import ../rules/stage { Refusal }

pub fn list_props(group: [Prop]) -> Text {
  var names = group.map(prop => "the {prop.name}")
  last = names.pop() else return "nothing"
  if names.is_empty() { last } else { "{names.join(", ")} and {last}" }
}

expect list_props([:moon]) == "the moon"
expect list_props([:moon, :drum, :radio]) == "the moon, the drum and the radio"

pub table explain_refusal(refusal: Refusal) -> Str {
  :jammed  => "That prop is jammed. It stays onstage all night."
  :no_time => "No moves left. Haul something back, or raise the curtain."
  :no_room => "The stage holds four props. Haul one off first."
}

// A match's row says this in place of Send on, and a toast does if a press is refused after all.
pub fn explain_hitch(hitch: Hitch) -> Text {
  match hitch {
    :not_changing => "Not during a dream"
    :already_onstage => "Already onstage"
    :player_jammed(player) => "The {player.name} is jammed"
    :too_few_moves => "Not enough moves"
    :taken(role) => "Would be cast as {role}"
    :beaten(rival) => "Would lose to the {rival.name}"
  }
}
