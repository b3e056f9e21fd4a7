// Splitting a bill evenly.
import ./arrow { Arrow, Person }

// The first few shares take the odd cents.
fn shares(cents: Int, count: Int) -> List<Int> {
  require cents >= 0 and count > 0
  claim result.size == count and result.sum() == cents
  claim every a in result {
    every b in result { a - b <= 1 }
  }

  var parts = List<Int>()
  for at in 0..count {
    invariant parts.sum() == at * (cents / count) + min(at, cents % count)

    parts.push(cents / count + if at < cents % count { 1 } else { 0 })
  }

  parts
}

// What each sharer owes to whoever paid. The payer may be one of the sharers.
pub fn split(cents: Int, payer: Person, sharers: [Person]) -> List<Arrow> {
  if sharers.is_empty() { return [] }
  var debts = List<Arrow>()
  for at, share in shares(cents, sharers.size) {
    if sharers[at] != payer and share > 0 { debts.push(Arrow(sharers[at], payer, share)) }
  }

  debts
}

expect split(1000, 1, [0, 1, 2]) == [Arrow(0, 1, 334), Arrow(2, 1, 333)]
expect split(1, 2, [0, 1]) == [Arrow(0, 2, 1)]
expect split(500, 0, [0]).is_empty() and split(500, 0, []).is_empty()
