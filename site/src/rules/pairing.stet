// Turns net positions back into arrows.
import ./arrow { Arrow, Person, everyone, max_people, position }
import ./paths { Hop }
import ./promises { has_no_repeats, is_part_of }

// Pairs those who owe with those who are owed, starting with the preferred pairs. `wanted` has each
// person's net position. If they don't add up to zero, the larger side keeps the difference.
pub fn pair_off(wanted: [Int], preferred: [Hop]) -> List<Arrow> {
  require wanted.size == max_people
  claim every arrow in result { wanted[arrow.from] < 0 < wanted[arrow.to] }
  claim every person: Person { is_part_of(position(result, person), wanted[person]) }
  claim every a: Person {
    every b: Person {
      not (wanted[a] < position(result, a) and wanted[b] > position(result, b))
    }
  }

  claim if wanted.sum() == 0 {
    every person: Person { position(result, person) == wanted[person] }
  }

  claim if wanted.sum() == 0 {
    result.sum(arrow => arrow.cents) == wanted.sum(cents => max(cents, 0))
  }

  claim has_no_repeats(result)

  var left: List<Int> = wanted, arrows = List<Arrow>()
  pairs = preferred + all_pairs()
  for at, (from, to) in pairs {
    invariant left.size == max_people and left.sum() == wanted.sum()
    invariant every person: Person {
      left[person] == wanted[person] - position(arrows, person)
        and is_part_of(left[person], wanted[person])
    }

    invariant every pair in pairs[..at] { left[pair.0] >= 0 or left[pair.1] <= 0 }
    invariant every arrow in arrows { left[arrow.from] == 0 or left[arrow.to] == 0 }
    invariant arrows.sum(arrow => arrow.cents) + left.sum(cents => max(cents, 0))
      == wanted.sum(cents => max(cents, 0))

    cents = min(-left[from], left[to])
    if cents <= 0 { continue }
    arrows.push(Arrow(from, to, cents))
    left[from] += cents
    left[to] -= cents
  }

  prove every a: Person {
    every b: Person { pairs.has((a, b)) and (left[a] >= 0 or left[b] <= 0) }
  }

  proof one_sided_sum(left)
  arrows
}

fn all_pairs() -> List<Hop> {
  claim every from: Person {
    every to: Person { result.has((from, to)) }
  }

  everyone().flat_map(from => everyone().map(to => (from, to)))
}

proof fn one_sided_sum(left: [Int]) {
  require every a in left {
    every b in left { a >= 0 or b <= 0 }
  }

  claim every cents in left { is_part_of(cents, left.sum()) }
}

test "the preferred pairs go first, and the larger side keeps the difference" {
  wanted = [-5, -7, 4, 6, 0, 0, 0, 0, 0, 0, 0, 0]
  expect pair_off(wanted, [(1, 3)]) == [Arrow(1, 3, 6), Arrow(0, 2, 4)]
}
