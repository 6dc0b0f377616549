// A hint, for a player who asks for one.
import icons { Icon }
import ../rules/night { Night }
import ../rules/lookahead { suggested_scene }
import ./wording { list_props }

pub view PromptBox(night: Night) {
  var is_asked = false

  <button aria-expanded={@is_asked} on.click={@is_asked = not @is_asked}>
    <Icon name={icons.message_circle}/>
    if @is_asked { "Hush the prompter" } else { "Ask the prompter" }
  </button>
  <p class="whisper" role="status">
    if @is_asked { {whisper(night)} }
  </p>
}

fn whisper(night: Night) -> Text {
  scene = suggested_scene(night)
    else return "It's too late for a breakthrough, chief. But there are other mornings to see."
  if scene.size == night.stage.props.size and scene.all(prop => night.stage.props.has(prop)) {
    return "That'll do nicely, chief. Take it up."
  }

  if scene.is_empty() {
    "Psst. Try a bare stage."
  } else {
    "Psst. Try it with just {list_props(scene)} onstage."
  }
}
