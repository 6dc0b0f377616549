// The stage during one scene change, and the moves that the crew may make on it.
import json { Json }
import ./props { Prop }
import ./script { marks }

pub const moves_a_change = 3

// A stage knows nothing of the jam, so it's the night that refuses for that.
pub type Refusal = jammed | no_time | no_room

// `leftovers` were onstage when the change began, and `props` are there now. Only this file can
// write them.
pub type Stage {
  pub readonly leftovers: List<Prop>,
  pub readonly props: List<Prop>,
  pub readonly moved: List<Prop>,
}
  // allow(slow-guard): the size is tested first, so there are at most four to compare.
  claim @props.size <= marks and has_no_repeats(@props)
  // allow(slow-guard): the size is tested first, so there are at most three to compare.
  claim @moved.size <= moves_a_change and has_no_repeats(@moved)
  // A prop is where the last dream left it, unless one of the moves was spent on it.
  claim every prop in Prop.all {
    @moved.has(prop) == (@props.has(prop) != @leftovers.has(prop))
  }

pub Stage is Json

// Loading a save has to test this, and it can't run the generic `all_distinct`.
spec fn has_no_repeats(list: [Prop]) -> Bool {
  every later in 0..list.size {
    every earlier in 0..later { list[earlier] != list[later] }
  }
}

pub fn Stage.new(leftovers: [Prop]) -> Stage {
  require leftovers.size <= marks
  proved require has_no_repeats(leftovers)
  claim result.props == leftovers and result.moves_left() == moves_a_change

  Stage { leftovers, props: leftovers, moved: [] }
}

pub fn Stage.moves_left(self) -> Int {
  // Each prop that isn't where the last dream left it has cost one of three moves.
  claim result == 3 - Prop.all.count(prop => @props.has(prop) != @leftovers.has(prop))
  claim result >= 0

  // The two lists have the same props and no repeats, so neither is longer than the other.
  spec displaced = Prop.all.filter(prop => @props.has(prop) != @leftovers.has(prop))
  proof pigeonhole(@moved, prop => prop, displaced)
  proof pigeonhole(displaced, prop => prop, @moved)
  moves_a_change - @moved.size
}

// The numbers are written out, so that the claims don't take their limits from the code.
pub spec fn Stage.can_haul(self, prop: Prop) -> Bool {
  has_time = @moved.size < 3 or @moved.has(prop)
  has_room = @props.size < 4 or @props.has(prop)
  has_time and has_room
}

// Why a prop can't be hauled now, if it can't.
pub fn Stage.refusal(self, prop: Prop) -> Refusal? {
  // The reason that the player is given is true of the props that they can see.
  claim if result == :no_time {
    Prop.all.count(other => @props.has(other) != @leftovers.has(other)) == 3
  }

  claim if result == :no_room { Prop.all.count(other => @props.has(other)) == 4 }

  // As in `moves_left`, the two lists have the same props and no repeats.
  spec in_sight = Prop.all.filter(other => @props.has(other))
  proof pigeonhole(@props, other => other, in_sight)
  proof pigeonhole(in_sight, other => other, @props)
  if @moves_left() == 0 and not @moved.has(prop) { return :no_time }
  if @props.size == marks and not @props.has(prop) { return :no_room }
  none
}

// Hauls a prop off if it's on, and on if it's off. Hauling it back returns the move.
pub fn Stage.haul(edit self, prop: Prop) {
  claim succeeds == old @can_haul(prop)
  claim if fails { identical(self, old self) } else { @props.has(prop) != old @props.has(prop) }
  claim every other: Prop {
    other == prop or @props.has(other) == (old @props).has(other)
  }

  claim @leftovers == old @leftovers

  if @refusal(prop) is some(reason) { fail reason }
  toggle(edit @props, prop)
  toggle(edit @moved, prop)
}

// A haul takes a move, unless it puts the prop back where the last dream left it.
pub fn Stage.haul_cost(self, prop: Prop) -> Int {
  claim result == if @props.has(prop) == @leftovers.has(prop) { 1 } else { -1 }

  if @moved.has(prop) { -1 } else { 1 }
}

pub fn Stage.swap_cost(self, leaving: Prop?, coming: Prop) -> Int {
  @haul_cost(coming) + if leaving is some(prop) { @haul_cost(prop) } else { 0 }
}

// Hauls one prop on as another, if there is one, goes off. This isn't two calls of `haul`, since
// on a full stage with no moves left each could be waiting for the other.
pub fn Stage.swap(edit self, leaving: Prop?, coming: Prop) {
  require not @props.has(coming)
  require if leaving is some(prop) { @props.has(prop) } else { @props.size < marks }
  require @swap_cost(leaving, coming) <= @moves_left()
  claim every prop: Prop {
    @props.has(prop) == (prop == coming or ((old @props).has(prop) and leaving != prop))
  }

  claim @leftovers == old @leftovers
  claim @moves_left() == old (@moves_left() - @swap_cost(leaving, coming))

  if leaving is some(prop) {
    toggle(edit @props, prop)
    toggle(edit @moved, prop)
  }

  toggle(edit @props, coming)
  toggle(edit @moved, coming)
}

fn toggle(edit list: List<Prop>, prop: Prop) {
  proved require has_no_repeats(list)
  claim every other: Prop {
    list.has(other) == ((old list).has(other) != (other == prop))
  }

  claim list.size == old list.size + if old list.has(prop) { -1 } else { 1 }
  claim has_no_repeats(list)

  if list.find(prop) is some(at) { _ = list.remove(at) } else { list.push(prop) }
}
