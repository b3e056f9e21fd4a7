// Decides whether a list of payments keeps the promises, however that list was found.
import ./arrow { Arrow, Person, everyone, net }
import ./lines { Line, can_pay, group_of }
import ./promises

pub fn accepts(debts: [Arrow], lines: [Line], payments: [Arrow]) -> Bool {
  claim result == promises.keeps_promises(debts, lines, payments)

  payments.all(payment => can_pay(lines, payment.from, payment.to))
    and is_well_ordered(payments)
    and not repeats_a_pair(payments)
    and everyone().all(person => has_fair_remainder(debts, lines, payments, person))
}

fn is_well_ordered(payments: [Arrow]) -> Bool {
  claim result == promises.receives_first(payments)

  for at, payment in payments {
    if payments[..at].any(earlier => earlier.from == payment.to) { return false }
  }

  true
}

fn repeats_a_pair(payments: [Arrow]) -> Bool {
  claim result == not promises.has_no_repeats(payments)

  for at, payment in payments {
    if payments[..at].any(earlier => earlier.goes(payment.from, payment.to)) { return true }
  }

  false
}

fn has_fair_remainder(debts: [Arrow], lines: [Line], payments: [Arrow], person: Person) -> Bool {
  claim result == promises.is_settled(debts, lines, payments, person)

  own = net(debts, person)
  left = own - net(payments, person)
  shared = group_net(debts, group_of(lines, person))
  min(max(own, shared), 0) <= left <= max(min(own, shared), 0)
}

// What outsiders owe to a group, less what it owes to them.
pub fn group_net(debts: [Arrow], group: [Person]) -> Int {
  claim result == promises.group_position(debts, group)

  group.sum(person => net(debts, person))
}
