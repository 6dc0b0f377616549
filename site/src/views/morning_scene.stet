// The morning after: what the sleeper does, and the memories that made them do it.
import ../art/prop_art { PropIcon }
import ../game
import ../rules/morning
import ../rules/night { Night }
import ../story/endings { ending }

pub view MorningScene(night: Night) {
  live sleeper = night.sleeper
  live today = morning.after(night)
  live told = ending(@sleeper, @today.outcome)

  <article class="morning">
    <div class="telling">
      <p class="eyebrow">"{@sleeper.label}'s morning"</p>
      <h2 tabindex="-1" autofocus>{@told.title}</h2>
      <ul class="bare echoes">
        for prop in @today.cited {
          memory = @sleeper.memory(prop)
          <li data-feeling={memory.feeling.name}>
            <PropIcon prop={prop}/>
            <p><b>{memory.title}</b><span>{memory.echo}</span></p>
          </li>
        }
      </ul>
      <p class="decision">{@told.story}</p>
      <div class="row">
        <button on.click={game.start_over(night.sleeper)}>"Play this night again"</button>
      </div>
    </div>
  </article>
}
