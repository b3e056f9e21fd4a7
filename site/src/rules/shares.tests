expect share_out(10_001, [1, 1, 1]) == [3334, 3334, 3333]
expect share_out(100_000, [7, 7, 3, 2]) == [36_842, 36_842, 15_790, 10_526]
expect share_out(7000, [1250, 3000, 1750]) == [1458, 3500, 2042]
expect share_out(1, [1, 99, 99]) == [0, 1, 0]

// These fractions differ by less than a float could show.
expect share_out(999_999_999, [1_000_000_000, 999_999_999, 1]) == [500_000_000, 499_999_999, 0]

type Weights = List<Cents> where 1 <= it.size <= 12

// Ranks everyone once, where the code hands out a cent at a time.
fn by_ranking(total: Int, weights: [Cents]) -> List<Int> {
  whole: Int = weights.sum(weight => weight)
  var shares: List<Int> = weights.map(weight => total * weight / whole)
  ranking =
    List.filled_by(weights.size, at => (shares[at] * whole - total * weights[at], at)).sorted()
  for (_, at) in ranking[..total - shares.sum()] { shares[at] += 1 }
  shares
}

test "the odd cents go to the largest fractions" (total: Cents, weights: Weights) {
  expect share_out(total, weights) == by_ranking(total, weights)

  // Small weights make ties.
  small = weights.map(weight => Cents(weight % 3 + 1))
  expect share_out(total, small) == by_ranking(total, small)
}
