// Person 0 owes person 2, and can only reach them through person 1.
const debt: List<Arrow> = [Arrow(0, 2, 500)]
const chain: List<Line> = [Line(0, 1), Line(1, 2)]

test "a payment through a go-between is accepted" {
  expect accepts(debt, chain, [Arrow(0, 1, 500), Arrow(1, 2, 500)])
}

test "a payment where there's no line is refused" {
  expect not accepts(debt, chain, [Arrow(0, 2, 500)])
}

test "a go-between may not pay first" {
  expect not accepts(debt, chain, [Arrow(1, 2, 500), Arrow(0, 1, 500)])
}

test "one cent too few or too many is refused" {
  cents = each(499, 501)
  expect not accepts(debt, chain, [Arrow(0, 1, 500), Arrow(1, 2, cents)])
  expect not accepts(debt, chain, [Arrow(0, 1, cents), Arrow(1, 2, cents)])
}

test "a debt that can't be paid may not be parked with a bystander" {
  expect accepts(debt, [Line(0, 1)], [])
  expect not accepts(debt, [Line(0, 1)], [Arrow(0, 1, 500)])
}

test "a group that can't settle still has to pay what it can" {
  debts = [Arrow(0, 2, 500), Arrow(0, 1, 200)]
  expect not accepts(debts, [Line(0, 1)], [])
  expect accepts(debts, [Line(0, 1)], [Arrow(0, 1, 200)])
}

test "a payment may not be made in two halves, since one tick would mark both" {
  expect not accepts(debt, chain, [Arrow(0, 1, 250), Arrow(0, 1, 250), Arrow(1, 2, 500)])
}
