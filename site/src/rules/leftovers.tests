test "a debt that can't be paid stays with the people who had it" {
  debts = [Arrow(0, 3, 500), Arrow(1, 2, 500)]
  expect leftover_arrows(debts, []) == debts
}

test "any one suggested line takes at least its arrow's amount off what's left over" (
  owed: List<(Person, Person, u16)>,
  pairs: [Line; 6],
) {
  set_time_limit(2m)
  debts = owed.filter(it => it.0 != it.1).map(it => Arrow(it.0, it.1, Int(it.2) + 1))
  before = plan.settle(debts, pairs)
  for debt in leftover_arrows(debts, before.payments) {
    after = plan.settle(debts, before.lines + [Line(debt.from, debt.to)])
    expect after.leftover_cents() <= before.leftover_cents() - debt.cents
  }
}
