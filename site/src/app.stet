import widgets/toasts
import ./game
import ./views/theater { Theater }

view Page() {
  <main>
    <Theater night={game.tonight}/>
    <toasts.ToastList/>
  </main>
}
