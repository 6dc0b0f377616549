// The game as README.md tells it, written slowly and plainly, for tests to compare against. It
// reads the story's data, but mustn't call the rules, or one slip would change both.
import ./rules/morning { Morning }
import ./rules/props { Prop }
import ./rules/roles { Role }
import ./story/sleepers { Sleeper }

pub data PlainGame {
  sleeper: Sleeper,
  onstage: List<Prop>,
  scenes: List<List<Prop>> = [],
  stirred: List<Prop> = [],
}

pub fn PlainGame.new(sleeper: Sleeper) -> PlainGame {
  PlainGame { sleeper, onstage: sleeper.script().leftovers }
}

pub fn PlainGame.roles(self, dream: Int) -> [Role] { @sleeper.script().dreams[dream].roles }

pub fn PlainGame.is_dread(self, prop: Prop) -> Bool { @sleeper.memory(prop).feeling == :dread }

// How many moves it takes to set this scene, from what the last dream left.
pub fn PlainGame.moves_for(self, scene: [Prop]) -> Int {
  leftovers = @scenes.last() else @sleeper.script().leftovers
  Prop.all.count(prop => scene.has(prop) != leftovers.has(prop))
}

pub fn PlainGame.haul(edit self, prop: Prop) {
  scene = Prop.all.filter(other => @onstage.has(other) != (other == prop))
  if scene.size <= 4 and @moves_for(scene) <= 3 { @onstage = scene }
}

// The points for size, shape and association.
pub fn PlainGame.points(self, role: Role, prop: Prop) -> List<Int> {
  [
    4 - 2 * (Int(prop.scale) - Int(role.scale)).abs(),
    3 * Int(prop.shape == role.shape),
    3 * Int(@sleeper.memory(prop).feeling == role.part.feeling),
  ]
}

pub fn PlainGame.score(self, role: Role, prop: Prop) -> Int { @points(role, prop).sum() }

// Each role that's played, with its prop.
pub fn PlainGame.cast(self, dream: Int) -> List<(Role, Prop)> {
  var free = copy @scenes.get(dream) else @onstage
  var parts = List<(Role, Prop)>()
  for role in @roles(dream) {
    if free.is_empty() { break }
    free.sort_by(prop => (-@score(role, prop), prop.name))
    parts.push((role, free.remove(0)))
  }

  parts
}

pub fn PlainGame.convincing(self, dream: Int) -> List<Prop> {
  @cast(dream).filter(((role, prop)) => @score(role, prop) >= 6).map(part => part.1)
}

pub fn PlainGame.play_dream(edit self) {
  @scenes.push(@onstage)
  for prop in @convincing(@scenes.size - 1) {
    if not @stirred.has(prop) { @stirred.push(prop) }
  }
}

pub fn PlainGame.wake(self) -> Morning {
  needs = @sleeper.script().needs
  if needs.all(prop => @stirred.has(prop)) and not @stirred.any(prop => @is_dread(prop)) {
    return Morning { outcome: :breakthrough, cited: needs }
  }

  var today = Morning { outcome: :blank, cited: [] }
  for prop in @stirred {
    feeling = @sleeper.memory(prop).feeling
    cited = @stirred.filter(other => @sleeper.memory(other).feeling == feeling)
    if cited.size >= today.cited.size { today = Morning { outcome: :led_by(feeling), cited } }
  }

  today
}
