// One night in one head: a scene change before each of four dreams, and then the morning.
// The memories that it stirs are in stirring.stet.
import json { Json }
import ../story/sleepers { Sleeper }
import ../story/stagings { Staging, StagingNumber }
import ./casting { cast }
import ./props { Prop }
import ./roles { Role, convincing_score }
import ./script { Dream, dreams_a_night, marks }
import ./stage { Refusal, Stage, moves_a_change }

part stirring

pub type Phase = changing | dreaming | awake

// What stops an understudy from being sent on for a role.
pub type Hitch =
  | not_changing
  | already_onstage
  | player_jammed(player: Prop)
  | too_few_moves
  | taken(by_role: Text)
  | beaten(rival: Prop)

// `scenes` holds what was onstage for each dream that has begun. Casts, memories and moves are
// worked out from that, so they can't disagree with it.
pub type Night {
  pub readonly sleeper: Sleeper,
  staging_number: StagingNumber = 1,
  pub readonly phase: Phase,
  pub readonly stage: Stage,
  pub readonly scenes: List<List<Prop>>,
}
  claim match @phase {
    :changing => @scenes.size < dreams_a_night
    :dreaming => 1 <= @scenes.size <= dreams_a_night
    :awake => @scenes.size == dreams_a_night
  }
  claim every scene in @scenes { scene.size <= marks }
  // A dream is played with what's onstage, and the next change begins with what that dream left.
  claim if @scenes.last() is some(scene) {
    scene == if @phase == :changing { @stage.leftovers } else { @stage.props }
  }
  // The jammed prop is onstage now, and has been in every dream.
  claim if Staging(@sleeper, @staging_number).jammed() is some(jammed) {
    @stage.props.has(jammed)
      and @stage.leftovers.has(jammed)
      and every scene in @scenes { scene.has(jammed) }
  }
  // Only a haul or an understudy changes what's onstage. This also covers any method that's added
  // later.
  claim every method except [haul, send_on] { @stage.props == old @stage.props }
  // A dream that has played is final, and only the end of one gives the crew new moves.
  claim every method except [raise_curtain] { @scenes == old @scenes }
  claim every method except [haul, send_on, lower_curtain] { identical(@stage, old @stage) }
  claim every method {
    @sleeper == old @sleeper and @staging_number == old @staging_number
  }

pub Night is Json

pub spec fn Night.is_untouched(self) -> Bool {
  @scenes.is_empty() and @stage.moved.is_empty() and @stage.props == @staging().opening()
}

pub fn Night.new(staging: Staging) -> Night {
  claim result.staging() == staging and result.is_untouched()

  Night {
    sleeper: staging.sleeper,
    staging_number: staging.number,
    phase: :changing,
    stage: Stage(staging.opening()),
    scenes: [],
  }
}

pub fn Night.staging(self) -> Staging { Staging(@sleeper, @staging_number) }

pub fn Night.is_under_way(self) -> Bool {
  @phase != :awake and not (@scenes.is_empty() and @stage.moved.is_empty())
}

pub spec fn Night.can_haul(self, prop: Prop) -> Bool {
  @staging().jammed() != prop and @stage.can_haul(prop)
}

// Why a prop can't be hauled in this change, if it can't.
pub fn Night.refusal(self, prop: Prop) -> Refusal? {
  claim (result is none) == @can_haul(prop)

  if @staging().jammed() == prop { :jammed } else { @stage.refusal(prop) }
}

// Scenery can't be moved during a dream, or once the sleeper is awake.
pub fn Night.haul(edit self, prop: Prop) {
  claim if fails or old @phase != :changing { identical(self, old self) }
  claim every other: Prop {
    other == prop or @stage.props.has(other) == (old @stage.props).has(other)
  }

  claim @scenes == old @scenes and @stage.leftovers == old @stage.leftovers
  claim @phase == old @phase

  // During a change, the prop does move, unless it's jammed or there's no time or no room.
  claim fails == old (@phase == :changing and not @can_haul(prop))
  claim if succeeds and @phase == :changing { @stage.props.has(prop) != old @stage.props.has(prop) }

  // What was spent on a dream that has played stays spent.
  claim every index in 0..@scenes.size { @moves_before(index) == (old self).moves_before(index) }

  // The jam is the reason for the jammed prop, even with no moves left, and for no other.
  claim (fails :jammed) == (@phase == :changing and @staging().jammed() == prop)

  if @phase != :changing { return }
  if @refusal(prop) is some(reason) { fail reason }
  @stage.haul(prop)
}

// The prop that has a role in the dream that's being set or played.
pub fn Night.player_of(self, position: Int) -> Prop? { @players(@dream_index()).get(position) }

// Why a prop can't be sent on for the role at `position`, if it can't.
pub fn Night.hitch(self, position: Int, understudy: Prop) -> Hitch? {
  require 0 <= position < marks

  // The reason that the player is given is true, and a jam or a lack of moves is never missed.
  spec replaced = @player_of(position)
  spec is_waiting = @phase == :changing and not @stage.props.has(understudy)
  spec is_jammed = replaced is not none and replaced == @staging().jammed()
  claim (result == :not_changing) == (@phase != :changing)
  claim (result == :already_onstage) == (@phase == :changing and @stage.props.has(understudy))
  claim (result is some(:player_jammed(_))) == (is_waiting and is_jammed)
  claim (result == :too_few_moves)
    == (is_waiting
      and not is_jammed
      and @stage.swap_cost(replaced, understudy) > @stage.moves_left())

  if @phase != :changing { return :not_changing }
  if @stage.props.has(understudy) { return :already_onstage }
  player = @player_of(position)
  if player is some(prop) and @staging().jammed() == prop { return :player_jammed(prop) }
  if @stage.swap_cost(player, understudy) > @stage.moves_left() { return :too_few_moves }

  // It's the dream that hands out the parts, so the crew can only try the swap and see.
  var rehearsal = copy @stage
  rehearsal.swap(player, understudy)
  roles = @dream(@dream_index()).roles
  players = cast(roles, rehearsal.props, @sleeper)
  part = players.find(understudy) else panic("whatever is onstage gets a part")
  if part < position { return :taken(roles[part].title) }
  if part > position { return :beaten(players[position]) }
  none
}

// Puts a prop from the wings in the role at `position`, and hauls off whatever had that role.
pub fn Night.send_on(edit self, position: Int, understudy: Prop) {
  require 0 <= position < marks
  claim fails == (old @hitch(position, understudy) is not none)
  claim if fails {
    identical(self, old self)
  } else {
    is_sent_on(old self, self, position, understudy)
  }

  claim @phase == old @phase and @stage.leftovers == old @stage.leftovers

  // It's only for a prop in the wings, during a change.
  claim if succeeds {
    @phase == :changing and not (old @stage.props).has(understudy)
  }

  // What was spent on a dream that has played stays spent.
  claim every index in 0..@scenes.size { @moves_before(index) == (old self).moves_before(index) }

  if @hitch(position, understudy) is some(hitch) { fail hitch }
  @stage.swap(@player_of(position), understudy)
}

// The understudy has the part, just it and the role's old player have moved, and each has cost
// what it would by hand.
pub spec fn is_sent_on(was: Night, now: Night, position: Int, understudy: Prop) -> Bool {
  replaced = was.player_of(position)
  cost = was.stage.haul_cost(understudy)
    + if replaced is some(prop) { was.stage.haul_cost(prop) } else { 0 }
  now.player_of(position) == understudy
    and now.stage.moves_left() == was.stage.moves_left() - cost
    and every prop: Prop {
      (now.stage.props.has(prop) != was.stage.props.has(prop))
        == (prop == understudy or replaced == prop)
    }
}

pub fn Night.raise_curtain(edit self) {
  claim identical(@stage, old @stage)
  claim @scenes == if old @phase == :changing { old @scenes + [@stage.props] } else { old @scenes }
  claim @phase == if old @phase == :changing { :dreaming } else { old @phase }

  // The curtain itself costs nothing, and refunds nothing.
  claim @moves() == old @moves()

  if @phase != :changing { return }
  @scenes.push(@stage.props)
  @phase = :dreaming
}

// Ends the dream, and leaves everything where it stood.
pub fn Night.lower_curtain(edit self) {
  claim @stage.props == old @stage.props and @scenes == old @scenes
  claim if old @phase != :dreaming { identical(self, old self) }
  claim if old @phase == :dreaming { @stage.moves_left() == moves_a_change }
  claim @phase != :dreaming
  claim @moves() == old @moves()

  if @phase != :dreaming { return }
  @stage = Stage(@stage.props)
  @phase = if @scenes.size == dreams_a_night { :awake } else { :changing }
}

// The position of the dream that's being set or played, or of the last one after waking.
pub fn Night.dream_index(self) -> Int {
  claim 0 <= result < dreams_a_night
  claim @scenes.size == result + Int(@phase != :changing)

  if @phase == :changing { @scenes.size } else { @scenes.size - 1 }
}

pub fn Night.dream(self, index: Int) -> read Dream {
  claim identical(result, @staging().dream(index))

  @staging().dream(index)
}

// What was onstage for a dream. For one that's still to come, it's what is there now.
pub fn Night.onstage_for(self, index: Int) -> [Prop] {
  if index < @scenes.size { @scenes[index] } else { @stage.props }
}

// The moves that stood spent when the curtain rose on a dream, or that stand spent on it now.
pub fn Night.moves_before(self, index: Int) -> Size {
  require 0 <= index < dreams_a_night

  // This is what the crew's three moves have gone down by. A save that's edited by hand may
  // have other opening scenery, and is charged for that too.
  claim if @phase == :changing
      and index == @dream_index()
      and (index > 0 or @stage.leftovers == @staging().opening()) {
    result == 3 - @stage.moves_left()
  }

  claim if index > @dream_index() { result == 0 }

  if index == 0 { return moves_between(@staging().opening(), @onstage_for(0)) }
  moves_between(@onstage_for(index - 1), @onstage_for(index))
}

fn moves_between(leftovers: [Prop], scene: [Prop]) -> Size {
  Prop.all.count(prop => scene.has(prop) != leftovers.has(prop))
}

// The night's moves so far.
pub fn Night.moves(self) -> Size {
  claim if @is_untouched() { result == 0 }

  List.filled_by(dreams_a_night, index => @moves_before(index)).sum()
}

pub fn Night.players(self, index: Int) -> List<Prop> {
  // The page only sees a cast through here, so this carries the claims of `cast` out to it.
  spec onstage = @scenes.get(index) else @stage.props
  claim result == cast(@staging().dream(index).roles, onstage, @sleeper)

  // Every dream, whether played or forecast, has a part for all that's onstage and nothing else.
  claim every prop: Prop { result.has(prop) == onstage.has(prop) }

  cast(@dream(index).roles, @onstage_for(index), @sleeper)
}

// Whatever stays onstage is given a part in the next dream.
pub proof fn nothing_stands_idle(night: Night) {
  require night.phase == :changing
  claim every prop in night.stage.props { night.players(night.dream_index()).has(prop) }
}

// The jammed prop is onstage for every dream, played or forecast, and has a part in it.
pub proof fn jammed_prop_always_plays(night: Night, prop: Prop, index: Int) {
  require night.staging().jammed() == prop and 0 <= index < dreams_a_night
  claim night.onstage_for(index).has(prop) and night.players(index).has(prop)
}
