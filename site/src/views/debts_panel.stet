// The debts, as they were entered.
import ../rules/arrow { total }
import ../rules/trip { Debt }
import ../state/desk
import ../state/trips
import ./name { Name }

pub view DebtsPanel() {
  <section>
    <header>
      <h2>"{trips.debts.size.with_noun("debt", "debts")}, {trips.money(total(trips.debts))}"</h2>
    </header>
    if trips.debts.is_empty() { <p class="empty">"Nobody owes anything yet."</p> }
    <ul class="rows">
      for at, debt in reverse trips.trip.debts key at { <li><DebtRow debt={debt}/></li> }
    </ul>
  </section>
}

view DebtRow(debt: Debt) {
  <div
    class="entry debt"
    on.pointerenter={desk.point_at(:arrow(debt.arrow))}
    on.pointerleave={desk.point_at(none)}
  >
    <span class="what">
      <span><Name person={debt.arrow.from}/>" owes "<Name person={debt.arrow.to}/></span>
      if not debt.note.is_empty() { <small>{debt.note}</small> }
    </span>
    <span class="amount">{trips.money(debt.arrow.cents)}</span>
  </div>
}
