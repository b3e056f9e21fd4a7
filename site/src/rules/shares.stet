// Sharing a total out in whole cents, in proportion to some weights.
import ./money { Cents }

pub spec fn whole_of(weights: [Cents]) -> Int { weights.sum(weight => weight) }

// How far a share falls short of its exact proportion, where `whole` stands for a cent.
pub spec fn shortfall(total: Int, whole: Int, weight: Int, share: Int) -> Int {
  total * weight - share * whole
}

// The shares add up to the total, and each is less than a cent from its exact proportion.
pub spec fn are_fair(total: Int, weights: [Cents], shares: [Int]) -> Bool {
  whole = whole_of(weights)
  shares.size == weights.size and shares.sum() == total and every at, share in shares {
    share >= 0 and -whole < shortfall(total, whole, weights[at], share) < whole
  }
}

// Whoever got an odd cent had lost more than anyone who didn't, or had lost as much and is earlier.
pub spec fn favor_largest_fractions(total: Int, weights: [Cents], shares: [Int]) -> Bool {
  whole = whole_of(weights)
  shares.size == weights.size and every lucky in 0..shares.size {
    every other in 0..shares.size {
      is_ahead(
        whole,
        shortfall(total, whole, weights[lucky], shares[lucky]),
        shortfall(total, whole, weights[other], shares[other]),
        lucky < other,
      )
    }
  }
}

spec fn is_ahead(whole: Int, lucky: Int, other: Int, is_earlier: Bool) -> Bool {
  if lucky < 0 <= other {
    lucky + whole > other or (lucky + whole == other and is_earlier)
  }
}

// Each exact share is rounded down. The remaining cents go, one each, to those who lost the largest
// fractions, and a tie goes to whoever is earlier.
pub fn share_out(total: Cents, weights: [Cents]) -> List<Int> {
  require weights.size > 0
  claim are_fair(total, weights, result)
  claim favor_largest_fractions(total, weights, result)

  whole: Int = weights.sum(weight => weight)
  var shares: List<Int> = weights.map(weight => total * weight / whole)
  var losses: List<Int> = weights.map(weight => total * weight % whole)
  odd_cents = total - shares.sum()
  proof shortfalls_add_up(total, whole, weights, shares, losses)
  for given in 0..odd_cents {
    invariant shares.size == losses.size == weights.size
    invariant shares.sum() == total - odd_cents + given
    invariant losses.sum() == (odd_cents - given) * whole
    invariant every at, loss in losses {
      shares[at] >= 0
        and -whole < loss < whole
        and loss == shortfall(total, whole, weights[at], shares[at])
    }

    invariant every lucky, a in losses {
      every other, b in losses { is_ahead(whole, a, b, lucky < other) }
    }

    next = first_largest(losses)
    shares[next] += 1
    losses[next] -= whole
  }

  shares
}

fn first_largest(numbers: [Int]) -> Int {
  require numbers.size > 0
  claim 0 <= result < numbers.size
  claim every at, number in numbers {
    number < numbers[result] or (number == numbers[result] and result <= at)
  }

  var best = 0
  for at, number in numbers {
    if number > numbers[best] { best = at }
  }

  best
}

proof fn shortfalls_add_up(total: Int, whole: Int, weights: [Cents], shares: [Int], losses: [Int]) {
  require shares.size == losses.size == weights.size
  require every at, loss in losses { loss == shortfall(total, whole, weights[at], shares[at]) }
  claim losses.sum() == total * whole_of(weights) - shares.sum() * whole

  last = weights.size - 1
  if last >= 0 {
    shortfalls_add_up(total, whole, weights[..last], shares[..last], losses[..last])
  }
}
