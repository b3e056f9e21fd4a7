// What removing a friend would do, so that the page can say so first. The removal itself is in
// leaving.stet.
import ./arrow { Person }
import ./plan { Plan, settle }
import ./trip { Trip }

pub data Preview {
  leaver: Person,
  // Their debts, repayments and ticks, counted together.
  erased_debts: Int,
  erased_lines: Int,
  bills_going: Int,
  bills_shrinking: Int,
  carried_debts: Int,
  // The others have ticks, which become repayments.
  moves_ticks: Bool,
  // The total that would be left over, if that isn't the same as now.
  new_leftover: Int?,
}

// It's none if no money is involved, and it fails if they can't be removed.
pub fn preview(trip: Trip, plan: Plan, leaver: Person) -> Preview? {
  var after = copy trip
  after.remove_friend(leaver)
  bills = trip.entries.filter(entry => entry is :bill(_) and entry.mentions(leaver))
  erased_debts = trip.entries.count(entry => entry is not :bill(_) and entry.mentions(leaver))
    + trip.paid.count(made => made.touches(leaver))
  if erased_debts == 0 and bills.is_empty() { return none }

  bills_going = bills.count(bill => bill.without(leaver) is none)
  leftover = settle(after.arrows(), after.lines).leftover_cents()
  Preview {
    leaver,
    erased_debts,
    erased_lines: trip.lines.size - after.lines.size,
    bills_going,
    bills_shrinking: bills.size - bills_going,
    carried_debts: trip.carried_over(leaver).size,
    moves_ticks: trip.paid.any(made => not made.touches(leaver)),
    new_leftover: if leftover == plan.leftover_cents() { none } else { leftover },
  }
}
