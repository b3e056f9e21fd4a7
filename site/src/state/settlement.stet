// The plan for the trip that's open.
import ../rules/balances { balance }
import ../rules/leftovers { unpaid_debts }
import ../rules/plan { settle }
import ./trips

pub live plan = settle(trips.debts, trips.lines)
pub live unpaid = unpaid_debts(trips.debts, @plan.payments)

pub live balance_sheet =
  trips.trip.people().map(person => balance(trips.debts, @plan.payments, person))
