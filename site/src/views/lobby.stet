// The first screen, where the player picks a head to work in.
import ../art/people_art { Portrait }
import ../art/poster_art { Poster }
import ../game
import ../rules/morning { outcomes }
import ../rules/night { Night }
import ../story/sleepers { Sleeper }
import ../story/stagings { Staging }

pub view Lobby() {
  <div class="lobby">
    <section class="marquee">
      <div>
        <h1>"Stagehands " <i>"of the"</i> " Night"</h1>
        <p>
          "You're the crew chief inside a sleeping head. There's time for three moves between "
          "dreams, and whatever you leave onstage gets a part in the next one."
        </p>
        <p class="muted">"Yes, even the teapot."</p>
      </div>
      <Poster/>
    </section>
    <h2 class="eyebrow">"Whose head tonight?"</h2>
    <ul class="bare sleepers">
      for sleeper in Sleeper.all { <SleeperCard sleeper={sleeper}/> }
    </ul>
  </div>
}

view SleeperCard(sleeper: Sleeper) {
  live is_suggested =
    Sleeper.all.first_where(it => not game.book.has_seen(it, :breakthrough)) == sleeper

  <li>
    <header>
      <Portrait sleeper={sleeper}/>
      <div>
        <h3>{sleeper.label}</h3>
        <p class="muted">{sleeper.about}</p>
      </div>
    </header>
    <p class="problem">{sleeper.problem()}</p>
    <p class="record">
      if game.book.has_seen(sleeper, :breakthrough) {
        <b>"★ Breakthrough"</b>
      } else {
        {sleeper.difficulty}
      }
      " · {game.book.mornings_seen(sleeper)} of {outcomes.size} mornings seen"
    </p>
    <a class="button" class.primary={@is_suggested} href="?sleeper={sleeper.name}">
      {invitation(game.book.night_of(Staging(sleeper, 1)))}
    </a>
  </li>
}

fn invitation(night: Night) -> Text {
  name = night.sleeper.label
  if night.phase == :awake { return "See {name}'s morning" }
  is_untouched = night.scenes.is_empty() and night.stage.moved.is_empty()
  if is_untouched { "Begin {name}'s night" } else { "Go on with {name}'s night" }
}
