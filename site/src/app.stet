import widgets/toasts
import ./game
import ./views/wings { Wings }

view Page() {
  <main class="dark">
    <p class="moves">"{game.tonight.stage.moves_left().with_noun("move", "moves")} left"</p>
    <Wings night={game.tonight}/>
    <toasts.ToastList/>
  </main>
}
