// The moves that are left and spent, and the button that works the curtain.
import ../art/people_art { Stagehand }
import ../game
import ../rules/night { Night }
import ../rules/script { dreams_a_night }
import ../rules/stage { moves_a_change }
import ./double_clicks { ButtonHeldAfterCurtain }
import ./scrolling

pub view Cues(night: Night) {
  fn pull_curtain() {
    was = night.phase
    game.pull_curtain(night.staging())
    scrolling.after_curtain(night.staging(), was)
    double_clicks.pause_after_curtain()
  }

  <div class="cues">
    <svg viewBox="0 0 140 62" aria-hidden="true">
      for hand in 0..moves_a_change {
        <g
          class="hand"
          class.spent={hand >= night.stage.moves_left()}
          transform="translate({28 + hand * 46} 61)"
        >
          <Stagehand/>
        </g>
      }
    </svg>
    <div class="count" role="status">
      <p class="moves">
        if night.phase == :changing {
          "{night.stage.moves_left().with_noun("move", "moves")} left"
        } else {
          "Quiet, please"
        }
      </p>
      <p class="running-total">
        <span>"{night.moves()} so far ·"</span> " " <span>"par {night.staging().par()}"</span>
      </p>
    </div>
    <ButtonHeldAfterCurtain class="primary" id="curtain" on.press={pull_curtain()}>
      {next_cue(night)}
    </ButtonHeldAfterCurtain>
  </div>
}

fn next_cue(night: Night) -> Text {
  if night.phase == :changing { return "Raise the curtain" }
  if night.scenes.size < dreams_a_night {
    "Change the scene"
  } else {
    "Let {night.sleeper.label} wake"
  }
}
