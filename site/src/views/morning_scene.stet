// The morning after: what the sleeper does, and the memories that made them do it.
import ../art/bedroom_art { Bedroom }
import ../art/prop_art { PropIcon }
import ../game
import ../rules/morning { Outcome }
import ../rules/night { Night }
import ../story/endings { ending }
import ../story/sleepers { Sleeper }
import ./crew_report { CrewReport }
import ./double_clicks { ButtonHeldAfterCurtain, LinkHeldAfterCurtain }
import ./par_star { ParStar }
import ./scrolling
import ./wording { list_props }

pub view MorningScene(night: Night) {
  live sleeper = night.sleeper
  live today = morning.after(night)
  live told = ending(@sleeper, @today.outcome)
  live next = night.staging().next()
  live is_won = @today.outcome == :breakthrough

  <article class="morning">
    <div id={scrolling.bedroom_id}><Bedroom sleeper={@sleeper} today={@today}/></div>
    <div class="telling">
      <p class="eyebrow">"{@sleeper.label}'s morning · Staging {night.staging().number}"</p>
      <h2 tabindex="-1" autofocus>{@told.title}</h2>
      <ul class="bare echoes">
        for prop in @today.cited {
          memory = @sleeper.memory(prop)
          <li data-feeling={memory.feeling.name}>
            <PropIcon prop={prop}/>
            <p><b>{memory.title}</b><span>{memory.echo}</span></p>
          </li>
        }
      </ul>
      <p class="decision">{@told.story}</p>
      <p class="tally">{tally_of_memories(night, @today.outcome)}</p>
      <Score night={night}/>
      <div class="row">
        if @next is some(next) {
          <LinkHeldAfterCurtain
            class="button"
            class.primary={@is_won}
            href="?sleeper={next.sleeper.name}&staging={next.number}"
          >
            "On to staging {next.number}"
          </LinkHeldAfterCurtain>
        }
        <LinkHeldAfterCurtain class="button" class.primary={@is_won and @next is none} href="?">
          "Choose another sleeper"
        </LinkHeldAfterCurtain>
        <ButtonHeldAfterCurtain
          class.primary={not @is_won}
          on.press={game.start_over(night.staging())}
        >
          "Play this night again"
        </ButtonHeldAfterCurtain>
      </div>
    </div>
    <Album sleeper={@sleeper} current={@today.outcome}/>
  </article>
  <CrewReport night={night}/>
}

// Why it was this morning and not another. Like the scene, it names nothing that wasn't stirred.
fn tally_of_memories(night: Night, outcome: Outcome) -> Text {
  (sleeper, stirred) = (night.sleeper, night.stirred())
  needs = sleeper.script().needs
  dreads = stirred.filter(prop => sleeper.feeling(prop) == :dread)
  met = needs.count(prop => stirred.has(prop))
  dread = if dreads.is_empty() { "no dread" } else { "the dread of {list_props(dreads)}" }
  tally = "You stirred {met} of the {needs.size} memories that {sleeper.label} needed, and {dread}."
  if outcome is :led_by(feeling) { "{tally} In the end, {feeling.name} won out." } else { tally }
}

view Score(night: Night) {
  <dl class="score">
    <div><dt class="eyebrow">"Moves"</dt><dd>"{night.moves()}"</dd></div>
    <div><dt class="eyebrow">"Par"</dt><dd>"{night.staging().par()}"</dd></div>
    <div>
      <dt class="eyebrow">"Best"</dt>
      <dd>
        if game.book.best_of(night.staging()) is some(best) { "{best}" } else { "None yet" }
        <ParStar staging={night.staging()}/>
      </dd>
    </div>
  </dl>
}

// The sleeper's six mornings. One that hasn't been seen shows only what leads to it.
view Album(sleeper: Sleeper, current: Outcome) {
  <ul class="bare album" aria-label="{sleeper.label}'s mornings">
    for at, outcome in morning.outcomes key at {
      is_seen = game.book.has_seen(sleeper, outcome)
      <li class.seen={is_seen} aria-current={if outcome == current { "true" }}>
        <span class="eyebrow">{cause(outcome)}</span>
        <b>
          if is_seen { {ending(sleeper, outcome).title} } else { "Not seen yet" }
        </b>
      </li>
    }
  </ul>
}

fn cause(outcome: Outcome) -> Text {
  match outcome {
    :breakthrough => "★ Breakthrough"
    :led_by(feeling) => "Mostly {feeling.name}"
    :blank => "Nothing stirred"
  }
}
