// The plan for the trip that's open.
import widgets/toasts
import ../rules/arrow { Arrow }
import ../rules/balances { balance }
import ../rules/leftovers { leftover_arrows }
import ../rules/money { Cents }
import ../rules/plan { settle }
import ../rules/progress
import ./trips

pub live plan = settle(trips.debts, trips.lines)
pub live leftovers = leftover_arrows(trips.debts, @plan.payments)

pub live balance_sheet =
  trips.trip.people().map(person => balance(trips.debts, @plan.payments, person))

const reroute_notice =
  "The remaining payments have changed. If you've sent the list to a chat, send it again."

// The latest change was a part payment that did more than reduce its row, and that's yet to be
// said.
var has_rerouted = false

pub fn pay_part(payment: Arrow, cents: Cents) {
  (before, payments) = (copy trips.trip, copy @plan.payments)
  trips.change(it => it.pay_part(@plan, payment, cents))

  // A tick keeps the list, and so does a change that was refused.
  if trips.trip.entries == before.entries { return }
  expected = progress.after_part(payments, before.paid, payment, cents)
  @has_rerouted = Set.of(@plan.payments) != Set.of(expected)
}

// The next change restarts this, which takes the toast away.
task announce_reroute {
  restart on trips.trip

  if not @has_rerouted { return }
  @has_rerouted = false
  _ = await toasts.show_with_button(reroute_notice, "OK", kind: :warning, duration: 0s)
}
