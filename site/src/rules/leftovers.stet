// What's still owed after the payments. The page draws it as "left over" arrows, and suggests a
// line for each.
import ./arrow { Arrow, Person, everyone, net, position }
import ./lines { Line, can_pay, group_of }
import ./pairing { pair_off }
import ./plan { Plan }
import ./promises

// Pairs those who still owe after the payments with those who are still owed, starting with the
// pairs who had a debt in the first place.
pub fn unpaid_debts(debts: [Arrow], payments: [Arrow]) -> List<Arrow> {
  claim are_leftovers(debts, payments, result)

  left = everyone().map(person => net(debts, person) - net(payments, person))
  proof promises.positions_cancel(debts, everyone())
  proof promises.positions_cancel(payments, everyone())
  proof promises.remainders_add_up(debts, payments, everyone())
  prove left.sum() == 0
  pair_off(left, debts.map(debt => (debt.from, debt.to)))
}

pub spec fn are_leftovers(debts: [Arrow], payments: [Arrow], unpaid: [Arrow]) -> Bool {
  has_every_cent = every person: Person {
    position(payments, person) + position(unpaid, person) == position(debts, person)
  }

  has_every_cent
    and unpaid.sum(debt => debt.cents) == promises.still_owed(debts, payments, everyone())
    and promises.has_no_repeats(unpaid)
    and every debt in unpaid { position(unpaid, debt.from) < 0 < position(unpaid, debt.to) }
}

// Each arrow leads from a group that owes to a group that's owed, so its line is always a new one.
pub proof fn leftovers_join_stuck_groups(plan: Plan, unpaid: [Arrow], debt: Arrow) {
  require are_leftovers(plan.debts, plan.payments, unpaid) and unpaid.has(debt)
  claim promises.group_position(plan.debts, group_of(plan.lines, debt.from)) < 0
  claim promises.group_position(plan.debts, group_of(plan.lines, debt.to)) > 0
  claim position(plan.debts, debt.from) < 0 < position(plan.debts, debt.to)
  claim not can_pay(plan.lines, debt.from, debt.to)
}

// Once all the suggested lines have been added, nothing is left over.
pub proof fn suggested_lines_are_enough(plan: Plan, unpaid: [Arrow], next: Plan) {
  require are_leftovers(plan.debts, plan.payments, unpaid) and next.debts == plan.debts
  require every line in plan.lines { next.lines.has(line) }
  require every debt in unpaid { can_pay(next.lines, debt.from, debt.to) }
  claim next.stuck.is_empty()

  promises.settling_leaves_nobody_stuck(plan.debts, next.lines, plan.payments + unpaid)
}
