// Stagehands of the Night. The address says whose head the player is in, so Back leaves it.
import router
import widgets/dialog
import widgets/toasts
import widgets/tooltips
import ./game
import ./rules/logbook { Logbook }
import ./story/sleepers { Sleeper }
import ./views/how_to_play { HowToPlay }
import ./views/lobby { Lobby }
import ./views/morning_scene { MorningScene }
import ./views/theater { Theater }

// No handler, on any screen, changes a night except through the game's three controls.
claim never uses Logbook.haul except [game.haul]
claim never uses Logbook.pull_curtain except [game.pull_curtain]
claim never uses Logbook.start_over except [game.start_over]
claim never uses Storage.set except [game.haul, game.pull_curtain, game.start_over]

// A night that isn't finished is never thrown away without asking.
claim before Logbook.start_over(_, shown) { dialog.confirm returned true or shown.phase == :awake }

view Page() {
  live sleeper = Sleeper.from_name(router.query("sleeper") else "")

  <div class="dark house">
    <nav>
      if @sleeper is not none { <a href="?">"Stagehands of the Night"</a> }
      <HowToPlay/>
    </nav>
    <main>
      if @sleeper is some(sleeper) {
        <InsideHead sleeper={sleeper} key={sleeper}/>
      } else {
        <Lobby/>
      }
    </main>
    <dialog.ConfirmDialog/>
    <toasts.ToastList/>
    <tooltips.Tooltips/>
  </div>
}

view InsideHead(sleeper: Sleeper) {
  live night = game.book.night_of(sleeper)

  <h1 class="sr-only">"{sleeper.label}'s night"</h1>
  if @night.phase == :awake { <MorningScene night={@night}/> } else { <Theater night={@night}/> }
}
