// The screen on which a night is played.
import ../game
import ../rules/night { Night }
import ../rules/script { dreams_a_night }
import ./call_sheet { CallSheet }
import ./running_order { RunningOrder }
import ./cast_list { CastList }
import ./cues { Cues }
import ./double_clicks { ButtonHeldAfterCurtain, ShieldAfterUnderstudy }
import ./dream_story { DreamStory }
import ./prompt_box { PromptBox }
import ./scene { Scene }
import ./scrolling { ScrollOnOpening }
import ./wings { Wings }

pub view Theater(night: Night) {
  live index = night.dream_index()
  live dream = night.dream(@index)

  <div class="theater">
    <CallSheet night={night}/>
    <section class="show">
      <header id={scrolling.title_id}>
        <p class="eyebrow">"Dream {@index + 1} of {dreams_a_night}"</p>
        <h2>{@dream.title}</h2>
        <p class="setting">{@dream.setting}</p>
      </header>
      <div class="stage">
        <Scene night={night}/>
        if night.scenes.is_empty() {
          <p class="coaching">
            <b>"Choose a prop to haul it on or off. "</b>
            "Each role in turn takes the best match onstage, and two ticks stir that prop's memory."
          </p>
        }
      </div>
      if night.phase == :changing {
        <CastList night={night} index={@index}/>
        <Wings night={night}/>
      } else {
        <DreamStory night={night}/>
      }
    </section>
    <Cues night={night}/>
    <div class="aids">
      <RunningOrder night={night}/>
      if night.phase == :changing { <PromptBox night={night}/> }
      <ButtonHeldAfterCurtain class="ghost" on.press={game.start_over(night.staging())}>
        "Start the night over"
      </ButtonHeldAfterCurtain>
    </div>
    <ShieldAfterUnderstudy/>
    <ScrollOnOpening night={night}/>
  </div>
}
