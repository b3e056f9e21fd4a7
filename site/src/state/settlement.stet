// The plan for the trip that's open, and paying part of it.
import widgets/toasts
import ../rules/arrow { Arrow }
import ../rules/balances { balance }
import ../rules/leftovers { leftover_arrows }
import ../rules/money { Cents }
import ../rules/plan { settle }
import ../rules/trip { changes_the_rest }
import ./trips

pub live plan = settle(trips.debts, trips.lines)
pub live leftovers = leftover_arrows(trips.debts, @plan.payments)

pub live balance_sheet =
  trips.trip.people().map(person => balance(trips.debts, @plan.payments, person))

const reroute_notice =
  "The remaining payments have changed. If you've sent the list to a chat, send it again."

pub fn pay_part(payment: Arrow, cents: Cents) {
  (before, paid) = (copy @plan.payments, copy trips.trip.paid)
  if not trips.change(it => it.pay_part(@plan, payment, cents)) { return }
  if changes_the_rest(before, paid, payment, cents, @plan.payments) { announce_reroute() }
}

// The notice stays until it's dismissed, or the trip changes again.
action announce_reroute() {
  restart if running

  rerouted = copy trips.trip
  await race(
    () => {
      _ = await toasts.show_with_button(reroute_notice, "OK", kind: :warning, duration: 0s)
    },
    () => { await until trips.trip != rerouted },
  )
}
