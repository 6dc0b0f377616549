// Stagehands of the Night. The address says whose head the player is in, so Back leaves it.
import router
import widgets/dialog
import widgets/toasts
import widgets/tooltips
import ./game
import ./story/sleepers { Sleeper }
import ./views/how_to_play { HowToPlay }
import ./views/lobby { Lobby }
import ./views/morning_scene { MorningScene }
import ./views/theater { Theater }

view Page() {
  live sleeper = Sleeper.from_name(router.query("sleeper") else "")

  <div class="dark house">
    <nav>
      if @sleeper is not none { <a href="?">"Stagehands of the Night"</a> }
      <HowToPlay/>
    </nav>
    <main>
      if @sleeper is some(sleeper) {
        <InsideHead sleeper={sleeper} key={sleeper}/>
      } else {
        <Lobby/>
      }
    </main>
    <dialog.ConfirmDialog/>
    <toasts.ToastList/>
    <tooltips.Tooltips/>
  </div>
}

view InsideHead(sleeper: Sleeper) {
  live night = game.book.night_of(sleeper)

  <h1 class="sr-only">"{sleeper.label}'s night"</h1>
  if @night.phase == :awake { <MorningScene night={@night}/> } else { <Theater night={@night}/> }
}
