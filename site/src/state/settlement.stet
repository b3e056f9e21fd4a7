// The plan for the trip that's open.
import ../rules/balances { balance }
import ../rules/plan { settle }
import ./trips

pub live plan = settle(trips.debts, trips.lines)

pub live balance_sheet =
  trips.trip.people().map(person => balance(trips.debts, @plan.payments, person))
