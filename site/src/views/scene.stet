// The stage. Each prop stands on the mark of the role that it has, so they shuffle whenever a haul
// changes the cast.
import ../art/backdrop_art { BackdropArt }
import ../art/costume_art { Costumed }
import ../art/people_art { Dreamer, Stagehand }
import ../art/prop_art { PropArt }
import ../art/theater_art { Boards, Clamp, HouseCurtain, Proscenium, outline }
import ../game
import ../rules/night { Night }
import ../rules/props { Prop, Scale }
import ../rules/roles { Role }
import ../story/sleepers { Sleeper }
import ./scrolling

const floor_y = 382

fn mark_x(position: Int) -> Int { 156 + 216 * position }

// Half of the props wait on each side, out of sight.
fn wing_x(prop: Prop) -> Int {
  if Int(prop) % 2 == 0 { -220 } else { 1180 }
}

table magnification(scale: Scale) -> F64 {
  :small  => 0.95
  :medium => 1.45
  :huge   => 2.05
}

pub view Scene(night: Night) {
  live dream = night.dream(night.dream_index())
  live players = night.players(night.dream_index())

  <svg
    id={scrolling.stage_id}
    class="scene {night.phase.name}"
    viewBox="0 0 960 420"
    role="img"
    aria-label={describe(@dream.roles, @players, night.staging().jammed())}
  >
    <g class="backdrop" key={@dream.backdrop}><BackdropArt backdrop={@dream.backdrop}/></g>
    <Boards/>
    <rect class="gloom" width="960" height="420"/>
    for at, role in @dream.roles key at { <Mark role={role} position={at}/> }
    for prop in Prop.all {
      <Actor night={night} prop={prop} position={@players.find(prop)}/>
    }
    if night.phase == :dreaming {
      <g class="dreamer">
        <g class="bob"><Dreamer sleeper={night.sleeper}/></g>
      </g> <g class="house-curtain"><HouseCurtain/></g>
    }
    <Proscenium/>
  </svg>
}

fn describe(roles: [Role], players: [Prop], jammed: Prop?) -> Text {
  if players.is_empty() { return "An empty stage" }
  parts = List.filled_by(players.size, at => {
    article = if jammed == players[at] { "the jammed" } else { "the" }
    "{article} {players[at].name} as {roles[at].title}"
  })

  "The stage, with {parts.join(", ")}"
}

view Mark(role: Role, position: Int) {
  <g transform="translate({mark_x(position)} {floor_y})" data-feeling={role.part.feeling.name}>
    <path class="beam" d="M-14-382h28L100 0H-100z"/>
    <ellipse class="pool" rx="100" ry="15"/>
    <path class="chalk" d={outline(role.shape)} transform="scale({magnification(role.scale)})"/>
  </g>
}

// Props that are in the wings are drawn too, so that they can slide on and off. The click is a
// shortcut for the prop's button on the shelves.
view Actor(night: Night, prop: Prop, position: Size?) {
  live x = if position is some(at) { mark_x(at) } else { wing_x(prop) }

  fn haul_off() {
    game.haul(night.staging(), prop)
    scrolling.after_tap_on_stage()
  }

  <g
    class="actor"
    role="presentation"
    class.onstage={position is not none}
    data-prop={prop.name}
    style.translate="{@x}px {floor_y}px"
    on.click={if position is not none { haul_off() }}
  >
    <g transform="scale({magnification(prop.scale)})">
      <ellipse rx="42" ry="4" fill="#241a38" opacity=".4"/>
      if night.phase == :dreaming and position is some(at) {
        <Performance
          role={night.dream(night.dream_index()).roles[at]}
          prop={prop}
          sleeper={night.sleeper}
        />
      } else {
        <PropArt prop={prop}/>
      }
    </g>
    if night.staging().jammed() == prop { <Clamp/> }
    if night.phase == :changing and night.stage.moved.has(prop) {
      half_width = magnification(prop.scale) * if prop.shape == :tall { 22.0 } else { 47.0 }
      <g transform="translate({-half_width - 22.0} 6)"><Stagehand is_pushing={true}/></g>
    }
  </g>
}

// A convincing prop gives off ripples, in the color of the memory that it stirs.
view Performance(role: Role, prop: Prop, sleeper: Sleeper) {
  if role.audition(prop, sleeper).is_convincing() {
    <g class="stirring" transform="translate(0 -48)" data-feeling={sleeper.feeling(prop).name}>
      for ripple in 0..3 { <circle r="72" style.animation-delay="{-ripple}s"/> }
    </g>
  }
  <Costumed prop={prop} part={role.part}/>
}
