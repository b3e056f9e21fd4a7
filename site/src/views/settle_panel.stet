// The answer: who pays whom in what order, what can't be paid, and how it all adds up.
import icons { Icon }
import extra/data_table { column }
import ../rules/arrow { Arrow }
import ../rules/lines { Line }
import ../rules/progress { can_toggle }
import ../rules/wording
import ../state/desk
import ../state/settlement
import ../state/sharing
import ../state/trips
import ./name { Name }

pub view SettlePanel() {
  if not settlement.plan.stuck.is_empty() { <StuckGroups/> }
  if not settlement.plan.payments.is_empty() {
    <Payments/>
  } else if trips.debts.is_empty() {
    <p class="empty">"There's nothing to settle until someone owes something."</p>
  } else if settlement.plan.stuck.is_empty() {
    <p class="empty">"Everything cancels out. Nobody needs to pay."</p>
  }
  if not trips.debts.is_empty() { <BalanceSheet/> }
}

view StuckGroups() {
  <section class="stuck">
    <header>
      <h2>"Some of it can't be settled"</h2>
      if settlement.plan.payments.is_empty() { <CopyList/> }
    </header>
    <ul>
      for group in settlement.plan.stuck key group.members[0] {
        <li>{wording.stuck(trips.trip, group)}</li>
      }
    </ul>
    <p>
      "No line leads from those who owe it to those who are owed. If you can find a way, add it:"
    </p>
    <div class="actions">
      for debt in settlement.leftovers key (debt.from, debt.to) {
        <button on.click={trips.change(it => it.set_line(Line(debt.from, debt.to), true))}>
          "Join {wording.names(trips.trip, [debt.from, debt.to])}"
        </button>
      }
    </div>
  </section>
}

view Payments() {
  <section>
    <header>
      <h2>"Pay in this order"</h2>
      <CopyList/>
    </header>
    <Progress/>
    <ol class="rows" tabindex="-1">
      for at, payment in settlement.plan.payments key (payment.from, payment.to) {
        <Payment number={at + 1} payment={payment}/>
      }
    </ol>
  </section>
}

view CopyList() {
  <button class="ghost small" on.click={sharing.copy_plan()}>
    <Icon name={icons.clipboard_list}/>"Copy list"
  </button>
}

view Progress() {
  live count = settlement.plan.payments.size
  live paid = settlement.plan.payments.count(payment => trips.trip.paid.has(payment))

  <p class="hint" class.done={@paid == @count} role="status">
    if @paid == 0 {
      "Tick each one off when it's been made."
    } else if @paid < @count {
      "{@paid} of {@count} paid."
    } else if settlement.plan.stuck.is_empty() {
      "All paid. Everyone is square!"
    } else {
      "All paid, apart from what's left over."
    }
  </p>
}

view Payment(number: Int, payment: Arrow) {
  live payments = settlement.plan.payments
  live is_paid = trips.trip.paid.has(payment)
  live is_locked = not can_toggle(@payments, trips.trip.paid, payment)

  <li
    class="payment-row"
    on.pointerenter={desk.point_at(:arrows([payment]))}
    on.pointerleave={desk.point_at(none)}
  >
    <label class="entry payment">
      <span class="turn">"{number}"</span>
      <span class="what">
        <span><Name person={payment.from}/>" pays "<Name person={payment.to}/></span>
        if wording.condition(trips.trip, @payments, payment) is some(condition) {
          <small>"Go-between, {condition}"</small>
        }
      </span>
      <span class="amount">{trips.money(payment.cents)}</span>
      <input
        type="checkbox"
        aria-label="{trips.name(payment.from)} has paid {trips.name(payment.to)}"
        checked={@is_paid}
        disabled={@is_locked}
        on.change={trips.change(it => it.toggle_paid(settlement.plan, payment))}
      />
    </label>
    if not @is_paid {
      <button
        class="small part-paid"
        aria-label="Part paid by {trips.name(payment.from)} to {trips.name(payment.to)}"
        disabled={@is_locked}
        on.click={desk.open_form(:part_paid(payment))}
      >
        "Part paid"
      </button>
    }
  </li>
}

view BalanceSheet() {
  live columns = [
    column("person", "Friend", sortable: false),
    column("before", "Net", sortable: false, numeric: true),
    column("pays", "Pays", sortable: false, numeric: true),
    column("gets", "Gets", sortable: false, numeric: true),
    column("left", "Left", sortable: false, numeric: true),
  ]
  live table = data_table.table(settlement.balance_sheet, row => "{row.person}", @columns)
  live currency = trips.trip.currency

  <section class="balances">
    <h2>"How it adds up"</h2>
    <p class="hint">"A plus means that someone is owed, and a minus that they owe."</p>
    <data_table.Table table={@table} label="Balances" cards={false}>
      view cell(row, field) {
        match field {
          "person" => <Name person={row.person}/>
          "before" => "{@currency.format_position(row.before)}"
          "pays" => "{@currency.format_short(row.pays)}"
          "gets" => "{@currency.format_short(row.gets)}"
          else => <span class.leftover={row.left != 0}>{@currency.format_position(row.left)}</span>
        }
      }
    </data_table.Table>
  </section>
}
