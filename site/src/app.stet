import widgets/toasts
import widgets/tooltips
import ./game
import ./views/morning_scene { MorningScene }
import ./views/theater { Theater }

view Page() {
  <main>
    if game.tonight.phase == :awake {
      <MorningScene night={game.tonight}/>
    } else {
      <Theater night={game.tonight}/>
    }
    <toasts.ToastList/>
    <tooltips.Tooltips/>
  </main>
}
