// Ticking off payments as they're made.
import ./arrow { Arrow, Person, gain, position }
import ./lines { Line }
import ./promises

// Each tick is one of the payments, is there only once, and wasn't made ahead of its turn.
pub spec fn ticks_fit(payments: [Arrow], paid: [Arrow]) -> Bool {
  paid.all_distinct(made => made)
    and is_in_turn(payments, paid)
    and every made in paid { payments.has(made) }
}

// Nobody is ticked as having paid while money that's coming to them isn't.
pub spec fn is_in_turn(payments: [Arrow], paid: [Arrow]) -> Bool {
  every made in paid {
    every other in payments { other.to != made.from or paid.has(other) }
  }
}

// For ticks that come from outside the page.
pub fn are_valid(payments: [Arrow], paid: [Arrow]) -> Bool {
  claim result == ticks_fit(payments, paid)

  for at, made in paid {
    if paid[..at].has(made) or not is_due(payments, paid, made) { return false }
  }

  true
}

fn is_due(payments: [Arrow], paid: [Arrow], payment: Arrow) -> Bool {
  payments.has(payment) and payments.all(other => other.to != payment.from or paid.has(other))
}

pub fn can_toggle(payments: [Arrow], paid: [Arrow], payment: Arrow) -> Bool {
  // A box is only ever disabled if changing it would leave ticks that don't fit.
  claim if ticks_fit(payments, paid) { result == ticks_fit(payments, toggled(paid, payment)) }

  if paid.has(payment) { return paid.all(made => made.from != payment.to) }
  is_due(payments, paid, payment)
}

pub spec fn toggled(paid: [Arrow], payment: Arrow) -> [Arrow] {
  if paid.has(payment) { paid.filter(made => made != payment) } else { paid + [payment] }
}

pub fn toggle(payments: [Arrow], edit paid: List<Arrow>, payment: Arrow) {
  claim if is_in_turn(payments, old paid) { is_in_turn(payments, paid) }
  claim if ticks_fit(payments, old paid) { ticks_fit(payments, paid) }
  claim if can_toggle(payments, old paid, payment) { paid == toggled(old paid, payment) }
  claim every other: Arrow { other == payment or paid.has(other) == (old paid).has(other) }

  if not can_toggle(payments, paid, payment) { return }
  if paid.has(payment) { paid.retain(made => made != payment) } else { paid.push(payment) }
}

// In whatever order the payments are ticked, nobody is out of pocket by more than they owed.
pub proof fn ticks_front_no_money(
  debts: [Arrow],
  lines: [Line],
  payments: [Arrow],
  paid: [Arrow],
  person: Person,
) {
  require promises.keeps_promises(debts, lines, payments) and ticks_fit(payments, paid)
  claim position(paid, person) >= min(position(debts, person), 0)

  if paid.any(made => made.from == person) { has_had_everything(payments, paid, person) }
}

// Someone who has had all that's coming to them can only lose by the other payments.
proof fn has_had_everything(payments: [Arrow], paid: [Arrow], person: Person) {
  require promises.has_no_repeats(payments) and paid.all_distinct(made => made)
  require every made in paid { payments.has(made) }
  require every payment in payments { payment.to != person or paid.has(payment) }
  claim position(paid, person) >= position(payments, person)

  if payments.last() is some(last) {
    earlier = payments[..payments.size - 1]
    if paid.find(last) is some(at) {
      has_had_everything(earlier, paid.without(at), person)
    } else {
      has_had_everything(earlier, paid, person)
    }
  }
}
