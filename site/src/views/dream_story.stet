// A dream as it's told: what each prop does, and the memory that it stirs or fails to.
import ../rules/night { Night }
import ../rules/props { Prop }
import ../rules/roles { Role }
import ../story/flops { flop }
import ../story/sleepers { Sleeper }
import ./match_sheet { MatchButton }
import ./role_cards { RoleCard, RoleCards }

pub view DreamStory(night: Night) {
  live index = night.dream_index()
  live players = night.players(@index)

  <RoleCards class="beats" aria-label="The dream">
    for at, role in night.dream(@index).roles key at {
      <RoleCard class="beat" for_role={role} style.animation-delay="{600 + 450 * at}ms">
        <h3 class="eyebrow">{role.title}</h3>
        if @players.get(at) is some(prop) {
          <Beat role={role} prop={prop} sleeper={night.sleeper}/>
        } else {
          <p class="flop">"The spotlight waits, but nobody comes on."</p>
        }
        <footer><MatchButton night={night} dream_index={@index} position={at}/></footer>
      </RoleCard>
    }
  </RoleCards>
}

view Beat(role: Role, prop: Prop, sleeper: Sleeper) {
  (before, after) = role.line.cut('*')

  <p class="line">{before}<b>{prop.name}</b>{after else ""}</p>
  if role.audition(prop, sleeper).is_convincing() {
    memory = sleeper.memory(prop)
    <div class="memory" data-feeling={memory.feeling.name}>
      <p class="eyebrow">"It stirs {memory.feeling.name}"</p>
      <b>{memory.title}</b>
      <p>{memory.story}</p>
    </div>
  } else {
    <p class="flop">{flop(prop, role.part.feeling)}</p>
  }
}
