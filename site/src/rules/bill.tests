// The sharers are 0, 1, 2 and so on, and 0 pays unless another payer is given.
fn terms_of(total: Cents, way: Way, weights: [Cents], payer: Person = 0) -> Terms {
  sharers = List.filled_by(weights.size, at => Sharer { person: at, weight: weights[at] })
  Terms { note: "House", payer, total, way, sharers }
}

fn made(terms: Terms) -> Bill { bill_for(terms) else panic("it was refused") }

fn spread(total: Cents, amounts: [Cents]) -> Bill {
  made(Terms { ..terms_of(total, :by_amounts, amounts), is_spread: true })
}

test "each sharer but the payer owes their share, unless it comes to nothing" {
  expect made(terms_of(1000, :evenly, [1, 1, 1])).arrows() == [Arrow(1, 0, 333), Arrow(2, 0, 333)]
  expect made(terms_of(1, :evenly, [1, 1], payer: 5)).arrows() == [Arrow(0, 5, 1)]
  expect made(terms_of(1, :evenly, [1, 1])).arrows() == []
}

test "amounts have to add up, unless the difference is spread" {
  amounts: List<Cents> = [1250, 3000, 1750]
  expect terms_of(7000, :by_amounts, amounts).problem() == :missing(1000)
  expect terms_of(5999, :by_amounts, amounts).problem() == :too_much(1)
  expect made(terms_of(6000, :by_amounts, amounts)).shares.map(share => share.cents) == amounts
  expect spread(5400, amounts).shares.map(share => share.cents) == [1125, 2700, 1575]
}

test "a bill is refused if nobody else shares it, or if the form couldn't have made it" {
  even = terms_of(900, :evenly, [1, 1])
  refused = [
    terms_of(900, :evenly, []),
    terms_of(900, :evenly, [1]),
    terms_of(900, :evenly, [1, 2]),
    terms_of(900, :by_parts, [1, 100]),
    Terms { ..even, is_spread: true },
    Terms { ..even, sharers: even.sharers + even.sharers },
  ]
  for terms in refused { expect bill_for(terms) is none }
  expect bill_for(terms_of(900, :by_parts, [1, 99])) is not none
}

test "without a sharer, a bill is by amounts, and the other shares stay" {
  house = made(terms_of(100_000, :by_parts, [7, 7, 3, 2]))
  expect house.without(3) == made(terms_of(89_474, :by_amounts, [36_842, 36_842, 15_790]))
  expect house.without(4) == house
  expect spread(7000, [1250, 3000, 1750]).without(2)
    == made(terms_of(4958, :by_amounts, [1458, 3500]))
}

test "a bill goes with its payer, or with the last friend who owes on it" {
  expect made(terms_of(900, :evenly, [1, 1, 1])).without(0) is none
  expect made(terms_of(900, :evenly, [1, 1])).without(1) is none
  expect made(terms_of(2, :evenly, [1, 1, 1])).without(1) is none
}

test "a share of nothing can't be typed as an amount, so it's left out of a bill that shrinks" {
  expect made(terms_of(2, :evenly, [1, 1, 1, 1])).without(3)
    == made(terms_of(2, :by_amounts, [1, 1]))
}
