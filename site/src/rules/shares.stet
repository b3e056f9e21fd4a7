// Sharing a total out in whole cents, in proportion to some weights.
import ./money { Cents }

// Each exact share is rounded down. The remaining cents go, one each, to those who lost the largest
// fractions, and a tie goes to whoever is earlier.
pub fn share_out(total: Cents, weights: [Cents]) -> List<Int> {
  require weights.size > 0

  whole: Int = weights.sum(weight => weight)
  var shares: List<Int> = weights.map(weight => total * weight / whole)
  var losses: List<Int> = weights.map(weight => total * weight % whole)
  for _ in 0..total - shares.sum() {
    at = first_largest(losses)
    shares[at] += 1
    losses[at] -= whole
  }

  shares
}

fn first_largest(numbers: [Int]) -> Int {
  var best = 0
  for at, number in numbers {
    if number > numbers[best] { best = at }
  }

  best
}
