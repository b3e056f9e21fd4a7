// The debts, as they were entered.
import icons { Icon }
import ../rules/arrow { total }
import ../rules/trip { Debt }
import ../state/desk
import ../state/trips
import ./name { Name }

pub view DebtsPanel() {
  live people = trips.trip.people()
  live entered = trips.trip.entered()

  <section>
    <header>
      <h2>"{@entered.size.with_noun("debt", "debts")}, {trips.money(total(@entered))}"</h2>
    </header>
    <div class="actions">
      <button
        disabled={@people.size < 2}
        on.click={desk.open_form(:debt(@people[0], @people[1], none))}
      >
        <Icon name={icons.plus}/>"Add a debt"
      </button>
      <button disabled={@people.size < 2} on.click={desk.open_form(:bill)}>
        <Icon name={icons.receipt_text}/>"Split a bill"
      </button>
    </div>
    if @people.size < 2 {
      <p class="empty">"Add at least two friends first."</p>
    } else if trips.debts.is_empty() {
      <p class="empty">"Nobody owes anything yet."</p>
    }
    <ul class="rows">
      for at, debt in reverse trips.trip.debts key at {
        <li>
          if debt.is_repayment {
            <RepaymentRow at={at} debt={debt}/>
          } else {
            <DebtRow at={at} debt={debt}/>
          }
        </li>
      }
    </ul>
  </section>
}

view DebtRow(at: Int, debt: Debt) {
  <button
    class="plain entry debt"
    on.click={desk.open_form(:debt(debt.arrow.from, debt.arrow.to, at))}
    on.pointerenter={desk.point_at(:arrow(debt.arrow))}
    on.pointerleave={desk.point_at(none)}
  >
    <span class="what">
      <span><Name person={debt.arrow.from}/>" owes "<Name person={debt.arrow.to}/></span>
      if not debt.note.is_empty() { <small>{debt.note}</small> }
    </span>
    <span class="amount">{trips.money(debt.arrow.cents)}</span>
  </button>
}

view RepaymentRow(at: Int, debt: Debt) {
  <button class="plain entry repayment" on.click={forget(at)}>
    <span class="what">
      <span><Name person={debt.arrow.to}/>" paid "<Name person={debt.arrow.from}/></span>
      <small>"Ticked off earlier, and drawn as an arrow back"</small>
    </span>
    <span class="amount">{trips.money(debt.arrow.cents)}</span>
  </button>
}

action forget(at: Int) {
  skip if running

  question = "Forget this payment?"
  detail = "Only do this if the money never changed hands."
  if not await trips.may_erase(question, detail, "Forget it", "nothing was forgotten") { return }
  trips.change(it => it.remove_debt(at))
}
