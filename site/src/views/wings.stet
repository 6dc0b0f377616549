// The shelves of props, grouped by what they mean to the sleeper.
import icons { Icon }
import ../art/prop_art { PropIcon }
import ../game
import ../rules/night { Night }
import ../rules/props { Feeling, Prop }

pub view Wings(night: Night) {
  <section class="wings" aria-label="Props">
    for feeling in Feeling.all {
      shelved = Prop.all.filter(prop => night.sleeper.feeling(prop) == feeling)
      <div class="shelf" data-feeling={feeling.name}>
        <h3 class="eyebrow">{feeling.name}</h3>
        for prop in shelved.sorted_by(prop => Int(prop.scale)) { <Tile night={night} prop={prop}/> }
      </div>
    }
  </section>
}

view Tile(night: Night, prop: Prop) {
  live is_onstage = night.stage.props.has(prop)
  live is_jammed = night.staging().jammed() == prop
  live direction = if @is_onstage { "off" } else { "on" }

  <button
    class="plain tile {prop.scale.name}-prop"
    class.onstage={@is_onstage}
    class.jammed={@is_jammed}
    class.stuck={night.refusal(prop) is not none}
    aria-label={
      if @is_jammed { "The {prop.name} is jammed" } else { "Haul the {prop.name} {@direction}" }
    }
    aria-describedby="traits-{prop.name}"
    data-tip={night.sleeper.memory(prop).title}
    on.click={game.haul(night.staging(), prop)}
  >
    <PropIcon prop={prop}/>
    if night.sleeper.script().needs.has(prop) and not night.stirred().has(prop) {
      <span class="needed">"★"</span>
    }
    <b>{prop.label}</b>
    <small id="traits-{prop.name}">"{prop.scale.name} {prop.shape.name}"</small>
    if @is_jammed {
      <em>"jammed"</em>
      <span class="padlock"><Icon name={icons.lock}/></span>
    } else if whereabouts(@is_onstage, night.stage.moved.has(prop)) is some(words) {
      <em>{words}</em>
    }
  </button>
}

table whereabouts(is_onstage: Bool, was_moved: Bool) -> Str? {
  true  | true  => "hauled on"
  true  | false => "onstage"
  false | true  => "hauled off"
  false | false => none
}
