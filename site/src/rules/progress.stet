// Ticking off payments as they're made.
import ./arrow { Arrow }

// Nobody is ticked as having paid while money that's coming to them isn't.
pub spec fn is_in_turn(payments: [Arrow], paid: [Arrow]) -> Bool {
  every made in paid {
    every other in payments { other.to != made.from or paid.has(other) }
  }
}

pub fn can_toggle(payments: [Arrow], paid: [Arrow], payment: Arrow) -> Bool {
  if paid.has(payment) { return paid.all(made => made.from != payment.to) }
  payments.all(other => other.to != payment.from or paid.has(other))
}

pub fn toggle(payments: [Arrow], edit paid: List<Arrow>, payment: Arrow) {
  claim if is_in_turn(payments, old paid) { is_in_turn(payments, paid) }
  claim every other: Arrow { other == payment or paid.has(other) == (old paid).has(other) }

  if not can_toggle(payments, paid, payment) { return }
  if paid.has(payment) { paid.retain(made => made != payment) } else { paid.push(payment) }
}
