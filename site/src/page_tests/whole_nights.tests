// Whole nights are played on the page and in the plain game, and each screen is read back.
import random
import test_tabs { BrowserTab, css, open_tab }
import ./helpers { pull_curtain }
import ../plain_game { PlainGame }
import ../rules/props { Prop }
import ../story/endings { ending }
import ../story/flops { flop }
import ../story/sleepers { Sleeper }
import ../story/stagings { Staging }

with test_tabs

fn expect_stage(tab: BrowserTab, game: PlainGame, dream: Int) {
  parts = game.cast(dream).map(
    ((
      role,
      prop,
    )) => "the {if game.jammed == prop { "jammed " } else { "" }}{prop.name} as {role.title}"
  )
  label = if parts.is_empty() { "An empty stage" } else { "The stage, with {parts.join(", ")}" }
  expect tab.attribute(css(".scene"), "aria-label") == label
  moves = game.spent.sum() + game.moves_for(game.onstage)
  expect tab.texts(css(".running-total"))[0].starts_with("{moves} so far")
  expect tab.count(css(".actor.onstage")) == game.onstage.size
  for prop in game.onstage {
    expect tab.count(css(".actor.onstage [data-art={prop.name}]")) == 1
    expect tab.count(css("[data-prop={prop.name}] .clamp")) == Int(game.jammed == prop)
  }
}

fn expect_cards(tab: BrowserTab, game: PlainGame, dream: Int, list: Str) {
  var billings = List<Text>.filled(4, "Nobody")
  var forecasts = List<Text>.filled(4, "No prop is left for it.")
  var ticks = List<Text>()
  for at, (role, prop) in game.cast(dream) {
    (score, memory) = (game.score(role, prop), game.sleeper.memory(prop))
    billings[at] = "{prop.label} {score}/10"
    forecasts[at] = if score >= 6 {
      "Stirs {memory.feeling.name}: {memory.title}"
    } else {
      "Too weak to stir anything."
    }

    if prop.scale == role.scale { ticks.push(prop.scale.name) }
    if prop.shape == role.shape { ticks.push(prop.shape.name) }
    if memory.feeling == role.part.feeling { ticks.push(memory.feeling.name) }
  }

  expect tab.texts(css("{list} .billing")) == billings
  expect tab.texts(css("{list} .forecast")) == forecasts
  expect tab.texts(css("{list} .met")) == ticks
}

fn expect_change(tab: BrowserTab, game: PlainGame, dream: Int) {
  expect_stage(tab, game, dream)
  expect_cards(tab, game, dream, ".cast")
  expect tab.texts(css(".tile.onstage b")).sorted()
    == game.onstage.map(prop => "{prop.label}").sorted()
  expect tab.count(css(".hand.spent")) == game.moves_for(game.onstage)
}

fn verdict(game: PlainGame, dream: Int, position: Int, prop: Prop) -> Text {
  parts = game.cast(dream)
  own = parts.find_where(part => part.1 == prop) else return "In the wings"
  if own < position { return "Already cast as {parts[own].0.title}" }
  (role, winner) = parts[position]
  if prop == winner { return "Gets the part" }
  if game.score(role, prop) < game.score(role, winner) { return "Outscored" }
  "Tied, but later in the alphabet"
}

fn expect_match(tab: BrowserTab, game: PlainGame, dream: Int, position: Int, list: Str) {
  role = game.roles(dream)[position]
  onstage = game.scenes.get(dream) else game.onstage
  rows = Prop.all.sorted_by(prop => (not onstage.has(prop), -game.score(role, prop)))
  points = rows.flat_map(prop => {
    reasons = [prop.scale.name, prop.shape.name, game.sleeper.memory(prop).feeling.name]
    List.filled_by(3, at => "{reasons[at]} +{game.points(role, prop)[at]}")
  })

  tab.click(css("{list} > :nth-child({position + 1}) .billing"))
  expect tab.is_visible("Casting {role.title}")
  expect tab.texts(css(".candidate")) == rows.map(prop => "{prop.label}")
  expect tab.texts(css(".points")) == points
  expect tab.texts(css(".total")) == rows.map(prop => "{game.score(role, prop)}")
  expect tab.texts(css(".verdict")) == rows.map(prop => verdict(game, dream, position, prop))
  tab.press("escape")
}

fn expect_dream(tab: BrowserTab, game: PlainGame, dream: Int) {
  (parts, convincing) = (game.cast(dream), game.convincing(dream))
  memories = convincing.map(prop => game.sleeper.memory(prop))
  flops = parts
    .filter(part => not convincing.has(part.1))
    .map(((role, prop)) => "{flop(prop, role.part.feeling)}")

  expect_stage(tab, game, dream)
  expect tab.texts(css(".line")) == parts.map(((role, prop)) => role.line.replace("*", prop.name))
  expect tab.texts(css(".memory b")) == memories.map(memory => memory.title)
  expect tab.texts(css(".memory b + p")) == memories.map(memory => memory.story)
  expect tab.texts(css(".line + .flop")) == flops
  for (role, prop) in parts {
    expect tab.count(css(".costume.{role.part.name} [data-art={prop.name}]")) == 1
    expect tab.count(css("[data-prop={prop.name}] .stirring")) == Int(convincing.has(prop))
  }

  titles = game.stirred.map(prop => game.sleeper.memory(prop).title)
  expect tab.texts(css(".call-sheet .stirred b")).sorted() == titles.sorted()
}

fn expect_report(tab: BrowserTab, game: PlainGame, dream: Int) {
  entry = ".crew-report .entry:nth-child({dream + 1})"
  moves = game.spent[dream].with_noun("move", "moves")
  var parts = game.cast(dream).map(((role, prop)) => "{prop.label} as {role.title}")
  var memories = game.convincing(dream)
    .map(prop => game.sleeper.memory(prop))
    .map(memory => "{memory.title} ({memory.feeling.name})")
  if parts.is_empty() { parts.push("Nobody came on") }
  if memories.is_empty() { memories.push("Nothing stirred") }
  expect tab.texts(css("{entry} .eyebrow, {entry} h4"))
    == ["Dream {dream + 1} · {moves}", game.dream(dream).title]
  expect tab.texts(css("{entry} li")) == parts + memories
}

fn expect_morning(tab: BrowserTab, game: PlainGame) {
  for dream in 0..4 { expect_report(tab, game, dream) }
  (sleeper, today) = (game.sleeper, game.wake())
  expect tab.texts(css(".decision")) == [ending(sleeper, today.outcome).story]
  expect tab.texts(css(".album .seen b")) == tab.texts(css(".morning h2"))
  expect tab.texts(css(".echoes b")) == today.cited.map(prop => sleeper.memory(prop).title)
  expect tab.texts(css(".echoes span")) == today.cited.map(prop => sleeper.memory(prop).echo)
  for prop in Prop.all {
    expect tab.count(css("[data-art={prop.name}]")) == 2 * Int(today.cited.has(prop))
    expect tab.has_text(css(".tally"), prop.name)
      == (game.stirred.has(prop) and game.is_dread(prop))
  }

  needs = sleeper.script().needs
  met = needs.count(prop => game.stirred.has(prop))
  expect tab.has_text(css(".tally"), "You stirred {met} of the {needs.size} memories")
  if today.outcome is :led_by(feeling) {
    expect tab.has_text(css(".tally"), "{feeling.name} won out")
  }

  // Wherever it's put on the screen, a memory has to be this sleeper's, and to have been stirred.
  screen = tab.screen()
  for whose in Sleeper.all {
    for prop in Prop.all {
      memory = whose.memory(prop)
      is_told = [memory.title, memory.story, memory.echo].any(words => screen.contains(words))
      if is_told { expect whose == sleeper and game.stirred.has(prop) }
    }
  }
}

fn haul(tab: BrowserTab, edit game: PlainGame, prop: Prop) {
  if game.jammed == prop {
    tab.click("The {prop.name} is jammed")
  } else {
    tab.click("Haul the {prop.name} {if game.onstage.has(prop) { "off" } else { "on" }}")
  }

  game.haul(prop)
}

// Plays a dream after trying each list of hauls, and opens the match of the role at `inspected`.
fn play_night(staging: Staging, changes: List<List<Prop>>, inspected: Int) {
  tab = open_tab("/?sleeper={staging.sleeper.name}&staging={staging.number}")
  var game = PlainGame(staging)
  for dream, hauls in changes {
    for prop in hauls { haul(tab, edit game, prop) }
    expect_change(tab, game, dream)

    // Halfway through, the running order has dreams that have played and dreams to come.
    if dream == 2 {
      tab.click("See the dreams ahead")
      for listed in 0..4 {
        list = "dialog .cast:nth-of-type({listed + 1})"
        expect_cards(tab, game, listed, list)
        expect_match(tab, game, listed, inspected, list)
      }

      tab.press("escape")
    }

    pull_curtain(tab)
    game.play_dream()
    expect_dream(tab, game, dream)
    expect_match(tab, game, dream, inspected, ".beats")
    pull_curtain(tab)
  }

  expect_morning(tab, game)
}

// A night takes seconds on the page, so these are seeded and not generated. Six hauls a change are
// enough to fill the stage, and to be refused. Six are of first stagings, and five of the others.
test "every screen of a careless night agrees with the plain game" {
  set_time_limit(120s)
  seed = each(0..11)
  var rng = random.new(seed)
  changes = List.filled_by(4, _ => List.filled_by(6, _ => Prop.all[rng.below(Prop.all.size)]))
  play_night(Staging(Sleeper.all[seed % 3], max(1, seed - 4)), changes, seed % 4)
}

// Plays a dream after each list of hauls, and returns the morning's title and the sleeper's look.
fn wake_after(sleeper: Sleeper, changes: List<List<Prop>>) -> (Text, Text) {
  tab = open_tab("/?sleeper={sleeper.name}")
  var game = PlainGame(Staging(sleeper, 1))
  for hauls in changes {
    for prop in hauls { haul(tab, edit game, prop) }
    pull_curtain(tab)
    game.play_dream()
    pull_curtain(tab)
  }

  expect_morning(tab, game)
  picture = tab.attribute(css(".bedroom"), "aria-label") else ""
  (tab.texts(css(".morning h2"))[0], picture.replace("{sleeper.label} wakes up looking ", ""))
}

const looks: List<Text> = ["glad", "cozy", "fierce", "wistful", "afraid", "dazed"]

// A way to each morning, with its title. Each sleeper's are in the order of `looks`.
const mornings: List<(Sleeper, Text, List<List<Prop>>)> = [
  (:nell, "Her name on the drawing", [[:wardrobe], [], [:trumpet], [:rowboat, :moon]]),
  (:nell, "It's only a bridge", [[], [], [], []]),
  (:nell, "A scene", [[], [], [:bicycle], []]),
  (:nell, "Somewhere else", [[], [], [], [:rowboat]]),
  (:nell, "Next slide, please", [[], [], [], [:candle]]),
  (:nell, "Five past nine", [[:wardrobe], [:teapot], [], []]),
  (
    :otto,
    "The ten o'clock ferry",
    [[:overcoat, :suitcase], [:teapot], [:bicycle, :candle, :lighthouse], [:drum]],
  ),
  (:otto, "The good old days", [[], [], [:suitcase, :bicycle, :candle], [:teapot, :radio]]),
  (:otto, "Round two", [[], [], [:suitcase, :bicycle, :drum], [:teapot, :moon]]),
  (:otto, "The card", [[], [], [:suitcase, :lighthouse], [:bicycle]]),
  (:otto, "Twelve years", [[], [], [], []]),
  (:otto, "A Tuesday", [[:overcoat, :suitcase], [:teapot], [], []]),
  (
    :juno,
    "Hand up",
    [
      [:moon],
      [:bicycle, :trumpet, :overcoat],
      [:overcoat, :radio, :rowboat],
      [:radio, :teapot, :wardrobe],
    ],
  ),
  (
    :juno,
    "A tummy ache",
    [[], [:bicycle], [:trumpet, :rowboat], [:rowboat, :lighthouse, :overcoat]],
  ),
  (
    :juno,
    "The rescue mission",
    [[], [:trumpet], [:moon, :candle, :overcoat], [:overcoat, :wardrobe]],
  ),
  (:juno, "The best eraser", [[], [], [:trumpet, :teapot], [:teapot, :radio]]),
  (:juno, "Not a word", [[], [], [], []]),
  (:juno, "Odd socks", [[:drum, :moon], [:bicycle], [], []]),
]

test "each of the eighteen mornings tells its own ending, and no memory that wasn't stirred" {
  set_time_limit(120s)
  at = each(0..18)
  (sleeper, title, changes) = mornings[at]
  expect wake_after(sleeper, changes) == (title, looks[at % looks.size])
}
