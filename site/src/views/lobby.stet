// The first screen, where the player picks a head to work in, and a staging.
import ../art/people_art { Portrait }
import ../art/poster_art { Poster }
import ../game
import ../rules/morning { outcomes }
import ../rules/night { Night }
import ../story/sleepers { Sleeper }
import ../story/stagings { Staging, stagings_of }
import ./par_star { ParStar }

pub view Lobby() {
  <div class="lobby">
    <section class="marquee">
      <div>
        <h1>"Stagehands " <i>"of the"</i> " Night"</h1>
        <p>
          "You're the crew chief inside a sleeping head. There's time for three moves between "
          "dreams, and whatever you leave onstage gets a part in the next one."
        </p>
        <p class="muted">"Yes, even the teapot."</p>
      </div>
      <Poster/>
    </section>
    <h2 class="eyebrow">"Whose head tonight?"</h2>
    <ul class="bare sleepers">
      for sleeper in Sleeper.all { <SleeperCard sleeper={sleeper}/> }
    </ul>
  </div>
}

view SleeperCard(sleeper: Sleeper) {
  live is_suggested =
    Sleeper.all.first_where(it => not game.book.has_seen(it, :breakthrough)) == sleeper

  <li>
    <header>
      <Portrait sleeper={sleeper}/>
      <div>
        <h3>{sleeper.label}</h3>
        <p class="muted">{sleeper.about}</p>
      </div>
    </header>
    <p class="problem">{sleeper.problem()}</p>
    <p class="record">
      if game.book.has_seen(sleeper, :breakthrough) {
        <b>"★ Breakthrough"</b>
      } else {
        {sleeper.difficulty}
      }
      " · {game.book.mornings_seen(sleeper)} of {outcomes.size} mornings seen"
    </p>
    <a class="button" class.primary={@is_suggested} href="?sleeper={sleeper.name}">
      {invitation(game.book.night_of(Staging(sleeper, 1)))}
    </a>
    <ol class="bare stagings" aria-label="{sleeper.label}'s stagings">
      for staging in stagings_of(sleeper) key staging.number {
        <li><StagingLink staging={staging}/></li>
      }
    </ol>
  </li>
}

view StagingLink(staging: Staging) {
  live is_under_way = game.book.night_of(staging).is_under_way()

  <a
    class.under-way={@is_under_way}
    href="?sleeper={staging.sleeper.name}&staging={staging.number}"
  >
    <b>"Staging {staging.number}"</b>
    <small>
      "Par {staging.par()}"
      if game.book.best_of(staging) is some(best) { " · " <span class="best">"Best {best}"</span> }
    </small>
    <ParStar staging={staging}/>
    if @is_under_way { <em>"under way"</em> }
  </a>
}

fn invitation(night: Night) -> Text {
  name = night.sleeper.label
  if night.phase == :awake { return "See {name}'s morning" }
  if night.is_under_way() { "Go on with {name}'s night" } else { "Begin {name}'s night" }
}
