// The board, and under it either what to do next or the story's controls.
import icons { Icon }
import ../state/desk
import ../state/pen
import ../state/settlement
import ../state/trips
import ./board { Board }
import ./player { Player }

pub view Stage() {
  <section class="stage" aria-label="The picture">
    <div class="easel">
      if trips.trip.friends.is_empty() {
        <p class="nobody">"Your friends will gather here as you add them."</p>
      } else {
        <Board/>
      }
    </div>
    <div class="ledge">
      if desk.part == :settle and not trips.debts.is_empty() { <Player/> } else { <Prompt/> }
    </div>
  </section>
}

fn headline() -> Text {
  if trips.is_unreadable {
    return "Your saved trip couldn't be read, so this is a sample."
  }

  if trips.trip.friends.size < 2 { return "Start by adding your friends." }
  if desk.part != :lines { return "Arrows are debts. Wide lines show who can pay whom." }
  if trips.debts.is_empty() { return "Lines show who can pay whom." }
  if settlement.plan.stuck.is_empty() { return "These lines are enough to settle everything." }
  "With these lines, {trips.money(settlement.plan.leftover_cents())} is left over."
}

table advice(part: desk.Part) -> Str {
  :settle => "Add some debts, and then come back to see them untangled."
  :lines  => "Drag between two friends to add a line. Do it again to remove it."
  _       => "To add a debt, drag from whoever owes to whoever is owed."
}

view Prompt() {
  <div class="caption" role="status">
    <div class.covered={pen.start is not none}>
      <h2>{headline()}</h2>
      <p>{advice(desk.part)}</p>
    </div>
    if pen.start.map(person => trips.name(person)) is some(name) {
      <div class="cover">
        <h2>
          if desk.part == :lines { "Whom can {name} pay?" } else { "Whom does {name} owe?" }
        </h2>
        <p>"Choose a second friend, or an empty spot to stop."</p>
      </div>
    }
  </div>
  <button
    class="primary untangle"
    disabled={trips.debts.is_empty()}
    on.click={
      desk.untangle()
      Window.focus("play")
    }
  >
    <Icon name={icons.sparkles}/>"Untangle it"
  </button>
}
