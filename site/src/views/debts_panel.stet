// The debts and bills as they were entered, and the repayments.
import icons { Icon }
import ../rules/bill { Bill }
import ../rules/trip { Debt, Repayment }
import ../rules/wording
import ../state/desk
import ../state/trips
import ./name { Name }

pub view DebtsPanel() {
  live people = trips.trip.people()
  live entered = trips.trip.entries.filter(entry => not entry.is_repayment())

  <section>
    <header>
      <h2>"{wording.counted(@entered)}, {trips.money(@entered.sum(entry => entry.cents()))}"</h2>
    </header>
    <div class="actions">
      <button
        disabled={@people.size < 2}
        on.click={desk.open_form(:debt(@people[0], @people[1], none))}
      >
        <Icon name={icons.plus}/>"Add a debt"
      </button>
      <button disabled={@people.size < 2} on.click={desk.open_form(:bill(none))}>
        <Icon name={icons.receipt_text}/>"Split a bill"
      </button>
    </div>
    if @people.size < 2 {
      <p class="empty">"Add at least two friends first."</p>
    } else if trips.trip.entries.is_empty() {
      <p class="empty">"Nobody owes anything yet."</p>
    }
    <ul class="rows">
      for at, entry in reverse trips.trip.entries key at {
        <li>
          match entry {
            :debt(debt) => <DebtRow at={at} debt={debt}/>
            :bill(bill) => <BillRow at={at} bill={bill}/>
            :repayment(repayment) => <RepaymentRow at={at} repayment={repayment}/>
          }
        </li>
      }
    </ul>
  </section>
}

view DebtRow(at: Int, debt: Debt) {
  <button
    class="plain entry debt"
    on.click={desk.open_form(:debt(debt.arrow.from, debt.arrow.to, at))}
    on.pointerenter={desk.point_at(:arrows([debt.arrow]))}
    on.pointerleave={desk.point_at(none)}
  >
    <span class="what">
      <span><Name person={debt.arrow.from}/>" owes "<Name person={debt.arrow.to}/></span>
      if not debt.note.is_empty() { <small>{debt.note}</small> }
    </span>
    <span class="amount">{trips.money(debt.arrow.cents)}</span>
  </button>
}

view BillRow(at: Int, bill: Bill) {
  live title = if bill.terms.note.is_empty() { "A bill" } else { bill.terms.note }

  <button
    class="plain entry bill"
    on.click={desk.open_form(:bill(at))}
    on.pointerenter={desk.point_at(:arrows(bill.arrows()))}
    on.pointerleave={desk.point_at(none)}
  >
    <span class="what">
      <span><bdi>{@title}</bdi>", paid by "<Name person={bill.terms.payer}/></span>
      <small>{wording.how_shared(trips.trip, bill.terms)}</small>
    </span>
    <span class="amount">{trips.money(bill.terms.total)}</span>
  </button>
}

view RepaymentRow(at: Int, repayment: Repayment) {
  payment = repayment.payment

  <button class="plain entry repayment" on.click={forget(at)}>
    <span class="what">
      <span><Name person={payment.from}/>" paid "<Name person={payment.to}/></span>
      <small>"{repayment.origin()}, and drawn as an arrow back"</small>
    </span>
    <span class="amount">{trips.money(payment.cents)}</span>
  </button>
}

action forget(at: Int) {
  skip if running

  question = "Forget this payment?"
  detail = "Only do this if the money never changed hands."
  if not await trips.may_erase(question, detail, "Forget it", "nothing was forgotten") { return }
  trips.change(it => it.remove_entry(at))
}
