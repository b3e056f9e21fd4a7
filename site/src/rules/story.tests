import ./lines { group_of }
import ./plan

fn story_of(debts: [Arrow], lines: [Line]) -> List<Step> {
  tell(debts, lines, plan.settle(debts, lines).payments)
}

fn in_order(arrows: [Arrow]) -> List<Arrow> { arrows.sorted_by(arrow => (arrow.from, arrow.to)) }

test "a pair's debts cancel, then a longer circle, and then what's left takes the lines" {
  debts = [Arrow(0, 1, 900), Arrow(1, 2, 300), Arrow(2, 0, 300), Arrow(1, 0, 100)]
  steps = story_of(debts, [Line(0, 2), Line(2, 1)])
  expect steps.map(step => step.move) == [
    :start,
    :cancel([0, 1, 0], 100),
    :cancel([0, 1, 2, 0], 300),
    :reroute([0, 2, 1], 500),
    :finish,
  ]
  expect steps.map(step => step.arrows.size) == [4, 3, 1, 2, 2]
}

test "every story ends at the plan, and each move uses debts that are there" (
  owed: List<(Person, Person, u8)>,
  lines: List<Line>,
) {
  set_time_limit(2m)
  debts = owed.filter(it => it.0 != it.1).map(it => Arrow(it.0, it.1, Int(it.2) + 1))
  payments = plan.settle(debts, lines).payments
  leftovers = leftover_arrows(debts, payments)
  steps = tell(debts, lines, payments)
  expect in_order(steps[steps.size - 1].arrows) == in_order(payments + leftovers)
  expect leftovers.all(debt => not group_of(lines, debt.from).has(debt.to))

  for at in 1..steps.size {
    before = steps[at - 1].arrows
    match steps[at].move {
      :cancel(circle, cents) => for i in 1..circle.size {
        expect total_between(before, circle[i - 1], circle[i]) >= cents
      }
      :reroute(path, cents) => {
        expect total_between(before, path[0], path[path.size - 1]) == cents
        expect path.size >= 3
      }
      :start | :finish => {}
    }
  }
}
