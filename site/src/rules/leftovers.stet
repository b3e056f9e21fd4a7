// A leftover is money that's still owed after all of the payments, because it has no line to travel
// on. The page draws each as an arrow that says "left over", and suggests a line for it.
import ./arrow { Arrow, Person, everyone, net, position }
import ./lines { Line, can_pay, group_of }
import ./pairing { pair_off }
import ./plan { Plan }
import ./promises

// Pairs those who still owe after the payments with those who are still owed, starting with the
// pairs who had a debt in the first place.
pub fn leftover_arrows(debts: [Arrow], payments: [Arrow]) -> List<Arrow> {
  claim are_leftovers(debts, payments, result)

  left = everyone().map(person => net(debts, person) - net(payments, person))
  proof promises.positions_cancel(debts, everyone())
  proof promises.positions_cancel(payments, everyone())
  proof promises.remainders_add_up(debts, payments, everyone())
  prove left.sum() == 0
  pair_off(left, debts.map(debt => (debt.from, debt.to)))
}

pub spec fn are_leftovers(debts: [Arrow], payments: [Arrow], leftovers: [Arrow]) -> Bool {
  has_every_cent = every person: Person {
    position(payments, person) + position(leftovers, person) == position(debts, person)
  }

  has_every_cent
    and leftovers.sum(debt => debt.cents) == promises.still_owed(debts, payments, everyone())
    and promises.has_no_repeats(leftovers)
    and every debt in leftovers {
      position(leftovers, debt.from) < 0 < position(leftovers, debt.to)
    }
}

// Each arrow leads from a group that owes to a group that's owed, so its line is always a new one.
pub proof fn leftovers_join_stuck_groups(plan: Plan, leftovers: [Arrow], debt: Arrow) {
  require are_leftovers(plan.debts, plan.payments, leftovers) and leftovers.has(debt)
  claim promises.group_position(plan.debts, group_of(plan.lines, debt.from)) < 0
  claim promises.group_position(plan.debts, group_of(plan.lines, debt.to)) > 0
  claim position(plan.debts, debt.from) < 0 < position(plan.debts, debt.to)
  claim not can_pay(plan.lines, debt.from, debt.to)
}

// Once all the suggested lines have been added, nothing is left over.
pub proof fn suggested_lines_are_enough(plan: Plan, leftovers: [Arrow], next: Plan) {
  require are_leftovers(plan.debts, plan.payments, leftovers) and next.debts == plan.debts
  require every line in plan.lines { next.lines.has(line) }
  require every debt in leftovers { can_pay(next.lines, debt.from, debt.to) }
  claim next.stuck.is_empty()

  promises.settling_leaves_nobody_stuck(plan.debts, next.lines, plan.payments + leftovers)
}
