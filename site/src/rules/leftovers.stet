// What's still owed after the payments. The page draws it as "left over" arrows, and suggests a
// line for each.
import ./arrow { Arrow, Person, everyone, net, position }
import ./pairing { pair_off }
import ./promises

// Pairs those who still owe after the payments with those who are still owed, starting with the
// pairs who had a debt in the first place.
pub fn unpaid_debts(debts: [Arrow], payments: [Arrow]) -> List<Arrow> {
  claim are_leftovers(debts, payments, result)

  left = everyone().map(person => net(debts, person) - net(payments, person))
  proof promises.positions_cancel(debts, everyone())
  proof promises.positions_cancel(payments, everyone())
  proof promises.remainders_add_up(debts, payments, everyone())
  prove left.sum() == 0
  pair_off(left, debts.map(debt => (debt.from, debt.to)))
}

pub spec fn are_leftovers(debts: [Arrow], payments: [Arrow], unpaid: [Arrow]) -> Bool {
  has_every_cent = every person: Person {
    position(payments, person) + position(unpaid, person) == position(debts, person)
  }

  has_every_cent
    and unpaid.sum(debt => debt.cents) == promises.still_owed(debts, payments, everyone())
    and promises.has_no_repeats(unpaid)
    and every debt in unpaid { position(unpaid, debt.from) < 0 < position(unpaid, debt.to) }
}
