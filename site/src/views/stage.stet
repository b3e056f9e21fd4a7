// The board, and under it either what to do next or the story's controls.
import icons { Icon }
import ../state/desk
import ../state/trips
import ./board { Board }
import ./player { Player }

pub view Stage() {
  <section class="stage" aria-label="The picture">
    <div class="easel">
      if trips.trip.friends.is_empty() {
        <p class="nobody">"Your friends will gather here as you add them."</p>
      } else {
        <Board/>
      }
    </div>
    <div class="ledge">
      if desk.part == :settle and not trips.debts.is_empty() { <Player/> } else { <Prompt/> }
    </div>
  </section>
}

view Prompt() {
  <div class="caption" role="status">
    <h2>"Who owes whom?"</h2>
    <p>"Arrows are debts. The wide lines join people who can pay each other."</p>
  </div>
  <button
    class="primary untangle"
    disabled={trips.debts.is_empty()}
    on.click={
      desk.untangle()
      Window.focus("play")
    }
  >
    <Icon name={icons.sparkles}/>"Untangle it"
  </button>
}
