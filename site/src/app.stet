// Stagehands of the Night. The address says which staging is being played, so Back leaves it.
import router
import widgets/dialog
import widgets/toasts
import widgets/tooltips
import ./game
import ./rules/logbook { Logbook }
import ./story/sleepers { Sleeper }
import ./story/stagings { Staging, stagings_of }
import ./views/how_to_play { HowToPlay }
import ./views/lobby { Lobby }
import ./views/morning_scene { MorningScene }
import ./views/theater { Theater }

// No handler, on any screen, changes a night except through the game's four controls.
claim never uses Logbook.haul except [game.haul]
claim never uses Logbook.send_on except [game.send_on]
claim never uses Logbook.pull_curtain except [game.pull_curtain]
claim never uses Logbook.start_over except [game.start_over]
claim never uses Storage.set except [game.haul, game.send_on, game.pull_curtain, game.start_over]

// A night that isn't finished is never thrown away without asking.
claim before Logbook.start_over(_, shown) { dialog.confirm returned true or shown.phase == :awake }

fn staging_named(sleeper: Str, number: Str) -> Staging? {
  stagings_of(try Sleeper.from_name(sleeper)).first_where(staging => "{staging.number}" == number)
}

expect staging_named("nell", "3") == Staging(:nell, 3)
expect staging_named("nell", "03") is none

view Page() {
  live staging = staging_named(router.query("sleeper") else "", router.query("staging") else "1")

  <div class="dark house">
    <nav>
      if @staging is not none { <a href="?">"Stagehands of the Night"</a> }
      <HowToPlay/>
    </nav>
    <main>
      if @staging is some(staging) {
        <InsideHead staging={staging} key={staging}/>
      } else {
        <Lobby/>
      }
    </main>
    if game.is_unsaved {
      <p class="unsaved" role="alert">"Your changes couldn't be saved on this device."</p>
    }
    <dialog.ConfirmDialog/>
    <toasts.ToastList/>
    <tooltips.Tooltips/>
  </div>
}

view InsideHead(staging: Staging) {
  live night = game.book.night_of(staging)

  <h1 class="sr-only">"{staging.sleeper.label}'s night, staging {staging.number}"</h1>
  if @night.phase == :awake { <MorningScene night={@night}/> } else { <Theater night={@night}/> }
}
