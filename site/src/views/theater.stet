// The screen on which a night is played.
import ../rules/night { Night }
import ../rules/script { dreams_a_night }
import ./cast_list { CastList }
import ./scene { Scene }
import ./wings { Wings }

pub view Theater(night: Night) {
  live index = night.dream_index()
  live dream = night.dream(@index)

  <div class="theater">
    <section class="show">
      <header>
        <p class="eyebrow">"Dream {@index + 1} of {dreams_a_night}"</p>
        <h2>{@dream.title}</h2>
        <p class="setting">{@dream.setting}</p>
      </header>
      <Scene night={night}/>
      <CastList night={night} index={@index}/>
      <Wings night={night}/>
    </section>
    <p class="moves">"{night.stage.moves_left().with_noun("move", "moves")} left"</p>
  </div>
}
