// The game as README.md tells it, written slowly and plainly, for tests to compare against. It
// reads the story's data, but mustn't call the rules, or one slip would change both.
import ./rules/morning { Morning }
import ./rules/night { Hitch }
import ./rules/props { Prop }
import ./rules/roles { Role }
import ./rules/script { Dream }
import ./story/sleepers { Sleeper }
import ./story/stagings { Staging }

pub const all_stagings = List.filled_by(18, at => Staging(Sleeper.all[at / 6], at % 6 + 1))

// The order and the opening scenery of each of those, as the owner wrote them.
const setups: List<Text> = [
  "1234: teapot, wardrobe",
  "4231: candle, bicycle, suitcase, moon",
  "3241: overcoat, wardrobe, candle",
  "2134: moon, drum, overcoat, wardrobe",
  "3214: radio, drum, wardrobe, candle",
  "3124: candle, moon, lighthouse, bicycle",
  "1234: overcoat, suitcase, teapot",
  "2341: bicycle, moon, rowboat, wardrobe",
  "1324: trumpet, moon, teapot",
  "4321: wardrobe, trumpet, moon, overcoat",
  "3241: moon, rowboat, overcoat, teapot",
  "3142: radio, overcoat, bicycle, suitcase",
  "1234: bicycle, drum, moon, trumpet",
  "3412: candle, trumpet, moon",
  "1423: suitcase, candle, bicycle, lighthouse",
  "4123: lighthouse, trumpet, moon, candle",
  "4321: drum, moon, bicycle, suitcase",
  "2341: trumpet, overcoat, wardrobe, lighthouse",
]

pub data PlainGame {
  sleeper: Sleeper,
  order: List<Int>,
  opening: List<Prop>,
  jammed: Prop?,
  onstage: List<Prop>,
  scenes: List<List<Prop>> = [],
  stirred: List<Prop> = [],
  spent: List<Int> = [],
}

pub fn PlainGame.new(staging: Staging) -> PlainGame {
  setup = setups[6 * Int(staging.sleeper) + staging.number - 1]
  order = setup.bytes[..4].map(digit => Int(digit - '1'))
  opening =
    setup[6..].split_text(", ").list().map(name => Prop.from_name(name) else panic("no such prop"))
  jammed = if staging.number >= 2 { opening.first() } else { none }
  PlainGame { sleeper: staging.sleeper, order, opening, jammed, onstage: opening }
}

pub fn PlainGame.dream(self, at: Int) -> read Dream { @sleeper.script().dreams[@order[at]] }

pub fn PlainGame.roles(self, dream: Int) -> [Role] { @dream(dream).roles }

pub fn PlainGame.is_dread(self, prop: Prop) -> Bool { @sleeper.memory(prop).feeling == :dread }

pub fn hauls_between(from: [Prop], to: [Prop]) -> Int {
  from.count(prop => not to.has(prop)) + to.count(prop => not from.has(prop))
}

// How many moves it takes to set this scene, from what the last dream left.
pub fn PlainGame.moves_for(self, scene: [Prop]) -> Int {
  hauls_between(@scenes.last() else @opening, scene)
}

pub fn PlainGame.haul(edit self, prop: Prop) {
  scene = Prop.all.filter(other => @onstage.has(other) != (other == prop))
  if @jammed != prop and scene.size <= 4 and @moves_for(scene) <= 3 { @onstage = scene }
}

// The points for size, shape and association.
pub fn PlainGame.points(self, role: Role, prop: Prop) -> List<Int> {
  [
    4 - 2 * (Int(prop.scale) - Int(role.scale)).abs(),
    3 * Int(prop.shape == role.shape),
    3 * Int(@sleeper.memory(prop).feeling == role.part.feeling),
  ]
}

pub fn PlainGame.score(self, role: Role, prop: Prop) -> Int { @points(role, prop).sum() }

// Each role that's played, with its prop.
pub fn PlainGame.cast(self, dream: Int) -> List<(Role, Prop)> {
  var free = copy @scenes.get(dream) else @onstage
  var parts = List<(Role, Prop)>()
  for role in @roles(dream) {
    if free.is_empty() { break }
    free.sort_by(prop => (-@score(role, prop), prop.name))
    parts.push((role, free.remove(0)))
  }

  parts
}

// The game with a prop in place of a role's player, whether or not that's allowed.
pub fn PlainGame.with_understudy(self, position: Int, understudy: Prop) -> PlainGame {
  replaced = @cast(@scenes.size).get(position).map(part => part.1)
  PlainGame { ..self, onstage: @onstage.filter(prop => replaced != prop) + [understudy] }
}

pub fn PlainGame.hitch(self, position: Int, understudy: Prop) -> Hitch? {
  if @onstage.has(understudy) { return :already_onstage }
  after = @with_understudy(position, understudy)
  if @jammed is some(jammed) and not after.onstage.has(jammed) { return :player_jammed(jammed) }
  if @moves_for(after.onstage) > 3 { return :too_few_moves }
  for at, (role, prop) in after.cast(@scenes.size) {
    if at < position and prop == understudy { return :taken(role.title) }
    if at == position and prop != understudy { return :beaten(prop) }
  }

  none
}

pub fn PlainGame.convincing(self, dream: Int) -> List<Prop> {
  @cast(dream).filter(((role, prop)) => @score(role, prop) >= 6).map(part => part.1)
}

pub fn PlainGame.play_dream(edit self) {
  @spent.push(@moves_for(@onstage))
  @scenes.push(@onstage)
  for prop in @convincing(@scenes.size - 1) {
    if not @stirred.has(prop) { @stirred.push(prop) }
  }
}

pub fn PlainGame.wake(self) -> Morning {
  needs = @sleeper.script().needs
  if needs.all(prop => @stirred.has(prop)) and not @stirred.any(prop => @is_dread(prop)) {
    return Morning { outcome: :breakthrough, cited: needs }
  }

  var today = Morning { outcome: :blank, cited: [] }
  for prop in @stirred {
    feeling = @sleeper.memory(prop).feeling
    cited = @stirred.filter(other => @sleeper.memory(other).feeling == feeling)
    if cited.size >= today.cited.size { today = Morning { outcome: :led_by(feeling), cited } }
  }

  today
}

pub fn every_scene() -> List<List<Prop>> {
  var scenes: List<List<Prop>> = [[]]
  for prop in Prop.all {
    scenes += scenes.filter(scene => scene.size < 4).map(scene => scene + [prop])
  }

  scenes
}

// Each scene that a dream to come could have without stirring dread, and what it would stir.
fn PlainGame.safe_scenes(self, dream: Int) -> List<(List<Prop>, List<Prop>)> {
  every_scene()
    .filter(scene => @jammed is none or scene.any(prop => @jammed == prop))
    .map(scene => (scene, PlainGame { ..self, onstage: scene }.convincing(dream)))
    .filter(((_, stirred)) => not stirred.any(prop => @is_dread(prop)))
}

pub data Route { moves: Int = 0, scenes: List<List<Prop>> = [] }

// Tries every way to play the rest of the night. Of two that leave the same scenery and the same
// memories still to stir, only the cheaper needs to be followed.
pub fn PlainGame.cheapest_win(self) -> Route? {
  if @stirred.any(prop => @is_dread(prop)) { return none }
  needs = @sleeper.script().needs.filter(prop => not @stirred.has(prop))
  var routes = Map<(List<Prop>, List<Prop>), Route>()
  routes[(@scenes.last() else @opening, needs)] = Route {}
  for dream in @scenes.size..4 {
    var longer = Map<(List<Prop>, List<Prop>), Route>()
    for (scene, stirred) in @safe_scenes(dream) {
      for (leftovers, wanted), route in routes {
        hauls = hauls_between(leftovers, scene)
        if hauls > 3 { continue }
        moves = route.moves + hauls
        state = (scene, wanted.filter(prop => not stirred.has(prop)))
        if longer.get(state) is some(rival) and rival.moves <= moves { continue }
        longer[state] = Route { moves, scenes: route.scenes + [scene] }
      }
    }

    routes = longer
  }

  routes.filter(((_, wanted), _) => wanted.is_empty()).values().min_by(route => route.moves)
}
