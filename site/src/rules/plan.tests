import ./arrow { everyone, net, total }

fn all_lines(people: [Person]) -> List<Line> {
  people.flat_map(a => people.filter(b => a < b).map(b => Line(a, b)))
}

test "with no debts there's nothing to do" {
  plan = settle([], [Line(0, 1)])
  expect plan.payments.is_empty() and plan.stuck.is_empty()
}

test "a circle of equal debts needs no payments, and no lines" {
  plan = settle([Arrow(0, 1, 700), Arrow(1, 2, 700), Arrow(2, 0, 700)], [])
  expect plan.payments.is_empty() and plan.stuck.is_empty()
}

test "go-betweens pass money on in order, whatever their numbers" {
  plan = settle([Arrow(3, 0, 501), Arrow(1, 0, 100)], [Line(3, 1), Line(1, 2), Line(2, 0)])
  expect plan.payments == [Arrow(3, 1, 501), Arrow(1, 2, 601), Arrow(2, 0, 601)]
}

test "a go-between isn't used when there's a direct line" {
  plan = settle([Arrow(0, 2, 500)], all_lines([0, 1, 2]))
  expect plan.payments == [Arrow(0, 2, 500)]
}

test "people who come out even among themselves settle apart, which saves a payment" {
  // Matching the largest debtor with the largest creditor would take four.
  debts = [Arrow(0, 3, 300), Arrow(1, 3, 300), Arrow(2, 4, 400)]
  expect settle(debts, all_lines([0, 1, 2, 3, 4])).payments == debts
}

test "groups that can't reach each other pay what they can, and are named with the rest" {
  debts = [Arrow(0, 1, 200), Arrow(0, 2, 525), Arrow(3, 2, 100)]
  plan = settle(debts, [Line(0, 1), Line(2, 3)])
  expect plan.payments == [Arrow(0, 1, 200), Arrow(3, 2, 100)]
  expect plan.stuck
    == [StuckGroup { members: [0, 1], cents: -525 }, StuckGroup { members: [2, 3], cents: 525 }]
}

test "twelve people who all owe each other large sums settle in eleven payments at most" {
  set_time_limit(2m)
  lines = all_lines(everyone())
  debts = lines.map(line => Arrow(line.low, line.high, 99_999_999 - line.low * line.high))
  plan = settle(debts, lines)
  expect plan.payments.size <= 11
  expect total(plan.payments) == everyone().sum(person => max(net(debts, person), 0))
}

// `settle` panics if its check refuses the payments, so this tests that the search never fails.
test "any debts and lines get a plan" (owed: List<(Person, Person, u16)>, pairs: List<Line>) {
  set_time_limit(2m)
  debts = owed.filter(it => it.0 != it.1).map(it => Arrow(it.0, it.1, Int(it.2) + 1))
  expect settle(debts, pairs).payments.size <= 12 - groups(pairs).size
}
