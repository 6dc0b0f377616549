// The state of the page. Views read it, and change it only through the functions here.
import widgets/toasts
import ./rules/night { Night }
import ./rules/props { Prop }
import ./rules/stage { Refusal }

pub var tonight = Night(:nell)

pub fn haul(prop: Prop) {
  @tonight.haul(prop) catch refusal { toasts.show(explain(refusal), kind: :warning) }
}

table explain(refusal: Refusal) -> Str {
  :no_time => "No moves left. Haul something back, or raise the curtain."
  :no_room => "The stage holds four props. Haul one off first."
}
