// A card for each role, under its mark: what it wants, who has it, and what that will stir.
import ../rules/night { Night }
import ../rules/props { Prop }
import ../rules/roles { Role }
import ../story/sleepers { Sleeper }
import ./match_sheet { MatchButton }
import ./role_cards { RoleCard, RoleCards }

pub view CastList(night: Night, index: Int, is_for_reading: Bool = false) {
  live players = night.players(index)

  <RoleCards class="cast" aria-label="Roles, in the order that they choose">
    for at, role in night.dream(index).roles key role.title {
      <RoleCard class="role" for_role={role}>
        <h3>"{at + 1}. {role.title}"</h3>
        <p class="part">{role.part.label}</p>
        <Wants role={role} player={@players.get(at)} sleeper={night.sleeper}/>
        <MatchButton
          night={night}
          dream_index={index}
          position={at}
          is_for_reading={is_for_reading}
        />
        <Forecast role={role} player={@players.get(at)} sleeper={night.sleeper}/>
      </RoleCard>
    }
  </RoleCards>
}

// The three things that a role asks for, with a tick on each that its player has.
view Wants(role: Role, player: Prop?, sleeper: Sleeper) {
  live feeling = player.map(prop => sleeper.feeling(prop))

  <ul class="bare wants" aria-label="Wants">
    <li class.met={player?.scale == role.scale}>{role.scale.name}</li>
    <li class.met={player?.shape == role.shape}>{role.shape.name}</li>
    <li class.met={@feeling == role.part.feeling}>{role.part.feeling.name}</li>
  </ul>
}

view Forecast(role: Role, player: Prop?, sleeper: Sleeper) {
  if player is some(prop) and role.audition(prop, sleeper).is_convincing() {
    memory = sleeper.memory(prop)
    <p class="forecast stirs" data-feeling={memory.feeling.name}>
      "Stirs {memory.feeling.name}: {memory.title}"
    </p>
  } else {
    <p class="forecast">
      if player is none { "No prop is left for it." } else { "Too weak to stir anything." }
    </p>
  }
}
