// The sums that let each person see that the plan is fair to them.
import fields
import ./arrow { Arrow, Person, gain, net, position, total }

// `before` and `left` are net positions, which are negative for someone who owes.
pub data Balance { person: Person, before: Int, pays: Int, gets: Int, left: Int }
pub Balance is fields.Fields

pub fn balance(debts: [Arrow], payments: [Arrow], person: Person) -> Balance {
  claim result.before == position(debts, person)
  claim result.pays == payments.sum(payment => max(-gain(payment, person), 0))
  claim result.left == position(debts, person) - position(payments, person)
  claim result.before + result.pays - result.gets == result.left

  before = net(debts, person)
  pays = total(payments.filter(payment => payment.from == person))
  gets = total(payments.filter(payment => payment.to == person))
  Balance { person, before, pays, gets, left: before + pays - gets }
}
