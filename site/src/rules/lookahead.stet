// Searches the dreams to come for a way to a breakthrough. The prompter asks it what to set next,
// and the crew's report asks it where a night was lost.
import ../story/stagings { Staging }
import ./night { Night, stirred_by }
import ./props { Prop }
import ./script { dreams_a_night, marks }
import ./stage { moves_a_change }

// The search keeps a set of props as a number, with one bit for each.
fn bits_of(group: [Prop]) -> u16 {
  var bits: u16 = 0
  for prop in group { bits |= u16(1) << Int(prop) }
  bits
}

fn props_in(bits: u16) -> List<Prop> { Prop.all.filter(prop => (bits & bits_of([prop])) != 0) }

const possible_scenes =
  List.filled_by(1 << Prop.all.size, bits => u16(bits)).filter(bits => bits.count_ones() <= marks)

// How many props are in just one of two scenes, which is the moves from one to the other.
fn bits_apart(from: u16, to: u16) -> Int { (from ^ to).count_ones() }

type Search {
  staging: Staging,
  dreads: u16,
  scenes: List<u16>,
  stirrings: Map<(Int, u16), u16> = Map(),
  dead_ends: Set<(Int, u16, u16)> = Set(),
}

fn Search.new(staging: Staging) -> Search {
  jam = bits_of(Prop.all.filter(prop => staging.jammed() == prop))
  Search {
    staging,
    dreads: bits_of(Prop.all.filter(prop => staging.sleeper.feeling(prop) == :dread)),
    scenes: possible_scenes.filter(scene => (scene & jam) == jam),
  }
}

fn Search.scenes_within_reach(self, leftovers: u16) -> List<u16> {
  @scenes.filter(scene => bits_apart(leftovers, scene) <= moves_a_change)
}

fn Search.stirred(edit self, dream_index: Int, scene: u16) -> u16 {
  if @stirrings.get((dream_index, scene)) is some(known) { return known }
  roles = @staging.dream(dream_index).roles
  stirred = bits_of(stirred_by(roles, props_in(scene), @staging.sleeper))
  @stirrings[(dream_index, scene)] = stirred
  stirred
}

// Whether playing this dream with this scene leaves a way to stir all that's `wanted`, and no
// dread.
fn Search.can_succeed(edit self, dream_index: Int, scene: u16, wanted: u16) -> Bool {
  stirred = @stirred(dream_index, scene)
  if (stirred & @dreads) != 0 { return false }
  still_wanted = wanted & ~stirred
  if dream_index + 1 == dreams_a_night { return still_wanted == 0 }
  if @dead_ends.has((dream_index, scene, still_wanted)) { return false }

  for next in @scenes_within_reach(scene) {
    if @can_succeed(dream_index + 1, next, still_wanted) { return true }
  }

  @dead_ends.add((dream_index, scene, still_wanted))
  false
}

// The prompter's advice: what to have onstage for the next dream, or none if it's too late for a
// breakthrough. Of the scenes that would do, it's the nearest to what the player has set.
pub fn suggested_scene(night: Night) -> List<Prop>? {
  require night.phase == :changing

  var search = Search(night.staging())
  stirred = bits_of(night.stirred())
  if (stirred & search.dreads) != 0 { return none }

  wanted = bits_of(night.sleeper.script().needs) & ~stirred
  current = bits_of(night.stage.props)
  choices = search.scenes_within_reach(bits_of(night.stage.leftovers))
  for scene in choices.sorted_by(choice => bits_apart(current, choice)) {
    if search.can_succeed(night.dream_index(), scene, wanted) { return props_in(scene) }
  }

  none
}

// The dream that the crew's report marks in a night with no breakthrough: the first after which no
// play could have brought one.
pub fn first_hopeless_dream(night: Night) -> Int {
  require night.phase == :awake
  claim 0 <= result < dreams_a_night

  var search = Search(night.staging()), wanted = bits_of(night.sleeper.script().needs)
  last = dreams_a_night - 1
  for index in 0..last {
    scene = bits_of(night.scenes[index])
    if not search.can_succeed(index, scene, wanted) { return index }
    wanted &= ~search.stirred(index, scene)
  }

  last
}
