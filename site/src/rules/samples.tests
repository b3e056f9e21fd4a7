import ./plan

test "Lisbon settles and the ski cabin doesn't" {
  expect plan.settle(lisbon().arrows(), lisbon().lines).stuck.is_empty()
  stuck = plan.settle(ski_cabin().arrows(), ski_cabin().lines).stuck
  expect stuck.map(group => group.cents) == [4485, -4485]
}
