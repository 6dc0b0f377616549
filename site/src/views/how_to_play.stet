import icons { Icon }
import ./sheet { Sheet }

pub view HowToPlay() {
  var is_open = false

  <button class="ghost small" on.click={@is_open = true}>
    <Icon name={icons.book_open}/>"How to play"
  </button>
  if @is_open {
    <Sheet title="How to run a night" on.close={@is_open = false}>
      <Rule title="You have three moves before each dream.">
        "A move hauls one prop on or off, and the stage holds four. Haul a prop back, and you get "
        "the move back. Whatever you don't move stays, and gets a part."
      </Rule>
      <Rule title="The roles choose in order.">
        "Each takes the best match that's onstage and still free, however bad that is. A tie goes "
        "in alphabetical order. To save a prop for a later role, give the earlier ones something "
        "that they like better."
      </Rule>
      <Rule title="A match is out of 10.">
        "The right size is worth 4, and one size off is worth 2. The right shape is worth 3. So is "
        "the right association, and those are different in every head."
      </Rule>
      <Rule title="Two ticks stir a memory.">
        "A prop that gets two of the three right is convincing, and stirs its own memory, whatever "
        "the role. A badly cast prop stirs nothing, which is one way to keep a dread quiet."
      </Rule>
      <Rule title="Send on an understudy.">
        "During a scene change, inspect a role from its card under the stage, and press “Send on” "
        "beside a prop in the wings. The role's player goes off and that prop takes the part, even "
        "on a full stage, for the same moves as hauling them by hand. If it can't be done, or the "
        "prop wouldn't get that part, its row says why."
      </Rule>
      <Rule title="After four dreams, it's morning.">
        "Stir every ★ memory and no dread, and the sleeper has a breakthrough. Otherwise the "
        "feeling with the most memories decides the day, and the newest memory settles a tie. Each "
        "memory counts once."
      </Rule>
      <Rule title="Each sleeper has six stagings.">
        "Stagings 2 to 6 play the same dreams in another order, from other scenery. All are open "
        "from the start. Each keeps its own night, and starting over restarts just that one. A "
        "sleeper's stagings share one album of mornings."
      </Rule>
      <Rule title="A jammed prop stays all night.">
        "Stagings 2 to 6 each have one. It takes one of the four places, and is cast like any "
        "other. You can't haul it off, but trying costs nothing."
      </Rule>
      <Rule title="Meet par for a star.">
        "Your moves are counted each time the curtain rises, so one that you take back is free. So "
        "are the prompter's hints, though they don't aim for par. Par is the fewest moves that can "
        "bring a breakthrough in that staging, and your best is the fewest in which you've done it."
      </Rule>
      <Rule title="The crew's report shows where it went wrong.">
        "It's below the morning's story, and gives each dream's moves, cast and memories. Without "
        "a breakthrough, it marks the first dream after which none was possible, and says whether "
        "that stirred dread or left no way to finish."
      </Rule>
    </Sheet>
  }
}

view Rule(title: Str, children: view()) {
  <div>
    <h3>{title}</h3>
    <p class="muted">children()</p>
  </div>
}
