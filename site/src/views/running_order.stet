// All of tonight's dreams at once, for planning ahead.
import icons { Icon }
import ../rules/night { Night }
import ../rules/script { dreams_a_night }
import ./cast_list { CastList }
import ./sheet { Sheet }

pub view RunningOrder(night: Night) {
  var is_open = false

  <button on.click={@is_open = true}>
    <Icon name={icons.list_ordered}/>"See the dreams ahead"
  </button>
  if @is_open {
    <Sheet title="Tonight's running order" is_wide={true} on.close={@is_open = false}>
      <p>"The dreams to come are cast here as they would be if you moved nothing more."</p>
      for index in 0..dreams_a_night {
        <h3 class="dream-title">
          "Dream {index + 1}: {night.dream(index).title}"
          if index < night.scenes.size { <span class="muted">" (played)"</span> }
        </h3>
        <CastList night={night} index={index} is_for_reading={true}/>
      }
    </Sheet>
  }
}
