// The state of the page. Views read it, and change it only through the functions here.
import widgets/toasts
import ./rules/night { Night }
import ./rules/props { Prop }
import ./rules/stage { Refusal }

pub var tonight = Night(:nell)

pub fn haul(prop: Prop) {
  @tonight.haul(prop) catch refusal { toasts.show(explain(refusal), kind: :warning) }
}

table explain(refusal: Refusal) -> Str {
  :no_time => "No moves left. Haul something back, or raise the curtain."
  :no_room => "The stage holds four props. Haul one off first."
}

pub action pull_curtain() {
  skip if running

  if @tonight.phase == :changing { @tonight.raise_curtain() } else { @tonight.lower_curtain() }

  // The pause keeps a double click from throwing away a dream or a whole scene change.
  await sleep(600ms)
}

pub fn start_over() { @tonight = Night(@tonight.sleeper) }
