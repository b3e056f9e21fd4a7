// The board, and under it either what to do next or the story's controls.
import icons { Icon }
import ../state/desk
import ../state/settlement
import ../state/trips
import ./board { Board }
import ./player { Player }

pub view Stage() {
  <section class="stage" aria-label="The picture">
    <div class="easel">
      if trips.trip.friends.is_empty() {
        <p class="nobody">"Your friends will gather here as you add them."</p>
      } else {
        <Board/>
      }
    </div>
    <div class="ledge">
      if desk.part == :settle and not trips.debts.is_empty() { <Player/> } else { <Prompt/> }
    </div>
  </section>
}

fn headline() -> Text {
  if desk.part != :lines or trips.debts.is_empty() { return "Who owes whom?" }
  if settlement.plan.stuck.is_empty() { return "These lines are enough to settle everything." }
  "With these lines, {trips.money(settlement.plan.left_over())} is left over."
}

view Prompt() {
  <div class="caption" role="status">
    <h2>{headline()}</h2>
    <p>"Arrows are debts. The wide lines join people who can pay each other."</p>
  </div>
  <button
    class="primary untangle"
    disabled={trips.debts.is_empty()}
    on.click={
      desk.untangle()
      Window.focus("play")
    }
  >
    <Icon name={icons.sparkles}/>"Untangle it"
  </button>
}
