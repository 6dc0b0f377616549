// The crew chief's notes: who is asleep, what they need, and what has been stirred so far.
import ../art/people_art { Portrait }
import ../art/prop_art { PropIcon }
import ../rules/night { Night }
import ../rules/props { Prop }
import ../story/sleepers { Sleeper }

pub view CallSheet(night: Night) {
  live sleeper = night.sleeper
  live needs = @sleeper.script().needs
  live stirred = night.stirred()
  live dreads = @stirred.filter(prop => @sleeper.feeling(prop) == :dread)
  live others = @stirred.filter(prop => not @needs.has(prop) and not @dreads.has(prop))

  <aside class="call-sheet" aria-label="The sleeper">
    <header>
      <Portrait sleeper={@sleeper}/>
      <div>
        <h2>{@sleeper.label}</h2>
        <p class="muted">{@sleeper.about}</p>
      </div>
      <p class="eyebrow staging">"Staging {night.staging().number}"</p>
    </header>
    <p class="problem">{@sleeper.problem()}</p>
    <h3 class="eyebrow">"★ For a breakthrough, stir"</h3>
    <Memories class="needs" props={@needs} stirred={@stirred} sleeper={@sleeper}/>
    <h3 class="eyebrow">
      if @dreads.is_empty() { "…and stir no dread" } else { "But dread has been stirred" }
    </h3>
    <Memories class="dreads" props={@dreads} stirred={@stirred} sleeper={@sleeper}/>
    if not @others.is_empty() {
      <h3 class="eyebrow">"Also stirred"</h3>
      <Memories class="others" props={@others} stirred={@stirred} sleeper={@sleeper}/>
    }
  </aside>
}

view Memories(props: [Prop], stirred: [Prop], sleeper: Sleeper, ...ul) {
  <ul class="bare" ...>
    for prop in props {
      memory = sleeper.memory(prop)
      <li class.stirred={stirred.has(prop)} data-feeling={memory.feeling.name}>
        <PropIcon prop={prop}/>
        <span class="sr-only">"{prop.label}: "</span>
        <b>{memory.title}</b>
        if stirred.has(prop) {
          <span class="tick" role="img" aria-label="stirred">"✓"</span>
        }
      </li>
    }
  </ul>
}
