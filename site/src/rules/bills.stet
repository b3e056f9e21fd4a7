// Splitting a bill evenly.
import ./arrow { Arrow, Person, position }

// What a bill costs someone, whoever paid it. The first few sharers take the odd cents.
pub spec fn share_of(cents: Int, sharers: [Person], person: Person) -> Int {
  at = sharers.find(person) else return 0
  cents / sharers.size + if at < cents % sharers.size { 1 } else { 0 }
}

// How a bill should change someone's net position.
pub spec fn effect(cents: Int, payer: Person, sharers: [Person], person: Person) -> Int {
  (if person == payer { cents } else { 0 }) - share_of(cents, sharers, person)
}

pub proof fn shares_are_fair(cents: Int, sharers: [Person]) {
  require cents >= 0 and sharers.size > 0 and has_each_once(sharers)
  claim sharers.sum(person => share_of(cents, sharers, person)) == cents
  claim every a in sharers {
    every b in sharers {
      share_of(cents, sharers, a) - share_of(cents, sharers, b) <= 1
    }
  }

  prove every at in 0..=sharers.size {
    sharers[..at].sum(person => share_of(cents, sharers, person))
      == at * (cents / sharers.size) + min(at, cents % sharers.size)
  }
}

pub fn has_each_once(sharers: [Person]) -> Bool {
  claim result == sharers.all_distinct(person => person)

  for at, person in sharers {
    if sharers[..at].has(person) { return false }
  }

  true
}

// The first few shares take the odd cents.
fn shares(cents: Int, count: Int) -> List<Int> {
  require cents >= 0 and count > 0
  claim result.size == count and result.sum() == cents
  claim every a in result {
    every b in result { a - b <= 1 }
  }

  claim every at, share in result {
    share == cents / count + if at < cents % count { 1 } else { 0 }
  }

  var parts = List<Int>()
  for at in 0..count {
    invariant parts.sum() == at * (cents / count) + min(at, cents % count)

    parts.push(cents / count + if at < cents % count { 1 } else { 0 })
  }

  parts
}

// What each sharer owes to whoever paid. The payer may be one of the sharers.
pub fn split(cents: Int, payer: Person, sharers: [Person]) -> List<Arrow> {
  require has_each_once(sharers)
  claim every debt in result { debt.to == payer and sharers.has(debt.from) }
  claim if sharers.size > 0 {
    every person: Person {
      position(result, person) == effect(cents, payer, sharers, person)
    }
  }

  if sharers.is_empty() { return [] }
  var debts = List<Arrow>()
  parts = shares(cents, sharers.size)
  for at, share in parts {
    invariant every person: Person {
      position(debts, person)
        == (if person == payer { parts[..at].sum() } else { 0 })
          - (if sharers[..at].has(person) { share_of(cents, sharers, person) } else { 0 })
    }

    if sharers[at] != payer and share > 0 { debts.push(Arrow(sharers[at], payer, share)) }
  }

  debts
}

expect split(1000, 1, [0, 1, 2]) == [Arrow(0, 1, 334), Arrow(2, 1, 333)]
expect split(1, 2, [0, 1]) == [Arrow(0, 2, 1)]
expect split(500, 0, [0]).is_empty() and split(500, 0, []).is_empty()
