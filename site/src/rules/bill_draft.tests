import ../helpers/fixtures { all_joined, busy_week }

test "a saved bill's draft is ready to save that same bill" {
  trip = busy_week("Lunch")
  for entry in trip.entries {
    :bill(bill) = entry else panic("the week only has bills")
    expect BillDraft.of(bill.terms).status(trip) == :ready(bill)
  }
}

test "a draft says what it needs next, and a difference comes before a blank field" {
  trip = all_joined("Ana Ben Cleo")
  var draft = BillDraft.blank(trip)
  expect draft.status(trip) == :needs_amount
  draft.way = :by_amounts
  draft.amounts[1] = amount_of(3000)
  expect draft.status(trip) == :needs_figures
  draft.amount = amount_of(7000)
  expect draft.status(trip) == :missing(4000)
  draft.amounts[2] = amount_of(4000)
  expect draft.status(trip) == :needs_figures
  draft.chosen = Set.of<Person>([1, 2])
  expect draft.status(trip) is :ready(_)
  draft.chosen = Set.of([draft.payer])
  expect draft.status(trip) == :nobody_else
}
