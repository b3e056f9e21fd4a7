// What the page says at each step of the story.
import ./arrow { Person, total }
import ./leftovers { leftover_arrows }
import ./lines { Line, can_pay }
import ./plan { Plan }
import ./story { Move }
import ./trip { Trip }
import ./wording { counted, names }

// Without the mark, right-to-left names would swap sides, and the arrow would point at the debtor.
const rightward = " \u{200e}→ "

pub data Caption { headline: Text, detail: Text }

pub fn describe(move: Move, trip: Trip, plan: Plan) -> Caption {
  match move {
    :start => opening(trip)
    :cancel(circle, cents) => canceling(trip, circle, trip.currency.format(cents))
    :reroute(path, cents) => rerouting(trip, plan, path, trip.currency.format(cents))
    :finish => ending(trip, plan)
  }
}

fn opening(trip: Trip) -> Caption {
  Caption {
    headline: "It starts with {counted(trip.entries)}.",
    detail: "The figure under each name is their net position, and no step changes it.",
  }
}

fn canceling(trip: Trip, circle: [Person], amount: Str) -> Caption {
  headline = if circle.size == 3 {
    "{names(trip, circle[..2])} owe each other."
  } else {
    "{circle.map(person => trip.name(person)).join(rightward)} is a circle."
  }

  Caption { headline, detail: "{amount} comes off each arrow, and nobody pays a cent." }
}

fn rerouting(trip: Trip, plan: Plan, path: [Person], amount: Str) -> Caption {
  (debtor, creditor) = (path[0], path[path.size - 1])
  between = names(trip, path[1..path.size - 1])
  headline = if can_pay(trip.lines, debtor, creditor) {
    "{trip.name(debtor)} needn't pay {trip.name(creditor)} separately."
  } else {
    "{trip.name(debtor)} has no line to {trip.name(creditor)}."
  }

  legs = List.filled_by(path.size - 1, at => Line(path[at], path[at + 1]))
  leftovers = leftover_arrows(plan.debts, plan.payments)
  detail = if legs.all(leg => trip.lines.has(leg)) {
    "That debt of {amount} is passed along through {between}."
  } else if leftovers.any(debt => legs.has(Line(debt.from, debt.to))) {
    "That debt of {amount} is pooled with what's left over, by way of {between}."
  } else {
    "That debt of {amount} is set against others, by way of {between}."
  }

  Caption { headline, detail }
}

fn ending(trip: Trip, plan: Plan) -> Caption {
  debts = "{counted(trip.entries)} {if trip.entries.size == 1 { "becomes" } else { "become" }}"
  moved = trip.currency.format(total(plan.payments))
  leftover = plan.leftover_cents()
  detail = if leftover > 0 {
    "{moved} changes hands, and {trip.currency.format(leftover)} has no line to travel on."
  } else if trip.entries.any(entry => entry.is_repayment()) {
    "{moved} changes hands to clear what's still owed."
  } else {
    "{moved} changes hands to clear {trip.currency.format(total(trip.arrows()))} of debt."
  }

  Caption { headline: "{debts} {plan.payments.size.with_noun("payment", "payments")}.", detail }
}
