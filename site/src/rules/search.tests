import codec
import json
import random
import sha256
import ../helpers/fixtures { OneOfFive }
import ./arrow { everyone, total }
import ./flows { Score }
import ./plan

type Debtor = Int where 0 <= it < 2
type Creditor = Int where 2 <= it < 5
type FewCents = Int where 1 <= it <= 3

// Tries every amount on every line, up to a budget, and knows nothing about trees. It returns the
// least money left unsettled, then the least moved, and then the fewest payments.
fn brute_force(owed: [Int], edit left: List<Int>, lines: [Line], budget: Int) -> (Int, Int, Int)? {
  line = lines.first() else {
    is_fair = [0, 1, 2, 3, 4].all(at => min(owed[at], 0) <= left[at] <= max(owed[at], 0))
    return if is_fair { (left.sum(cents => cents.abs()), 0, 0) } else { none }
  }

  var outcomes = List<(Int, Int, Int)>()
  for cents in -budget..=budget {
    left[line.low] += cents
    left[line.high] -= cents
    if brute_force(owed, edit left, lines[1..], budget - cents.abs())
        is some((over, moved, count)) {
      outcomes.push((over, moved + cents.abs(), count + min(cents.abs(), 1)))
    }

    left[line.low] -= cents
    left[line.high] += cents
  }

  outcomes.min()
}

fn expect_the_best(debts: [Arrow], lines: [Line]) {
  payments = best_payments(debts, lines)
  people: List<Person> = [0, 1, 2, 3, 4]
  unsettled = people.sum(person => (net(debts, person) - net(payments, person)).abs())
  owed = people.map(person => net(debts, person))
  var left = copy owed
  expect brute_force(owed, edit left, lines, total(payments))
    == some((unsettled, total(payments), payments.size))

  // The larger trips below are judged by flows.tests, so the brute force vouches for that too.
  expect flows.best_score(debts, lines, 5) == (unsettled, total(payments), payments.size)
}

test "no other payments move less money, or as little in fewer steps" (
  owings: [(OneOfFive, OneOfFive, FewCents); 3],
  pairs: [(OneOfFive, OneOfFive); 7],
) {
  set_time_limit(2m)
  debts = owings.filter(it => it.0 != it.1).map(it => Arrow(it.0, it.1, it.2))
  var lines = List<Line>()
  for (a, b) in pairs {
    if a != b and not lines.has(Line(a, b)) { lines.push(Line(a, b)) }
  }

  expect_the_best(debts, lines)
}

// Here every plan moves the same money, so only the number of payments decides.
test "when each debtor can pay each creditor, the list is the shortest" (
  owings: [(Debtor, Creditor, FewCents); 3],
) {
  set_time_limit(2m)
  lines = [Line(0, 2), Line(0, 3), Line(0, 4), Line(1, 2), Line(1, 3), Line(1, 4)]
  expect_the_best(owings.map(it => Arrow(it.0, it.1, it.2)), lines)
}

// Five people are too few for this case, where the first plan that's found takes four payments.
test "six people who can pair off make three payments" {
  debts = [Arrow(0, 3, 1), Arrow(1, 4, 1), Arrow(2, 5, 1), Arrow(0, 5, 1)]
  lines = [
    Line(0, 3), Line(0, 4), Line(0, 5), Line(1, 3), Line(1, 4), Line(1, 5), Line(2, 4), Line(2, 5),
  ]
  expect best_payments(debts, lines) == [Arrow(0, 5, 2), Arrow(1, 3, 1), Arrow(2, 4, 1)]
}

// Round sums make many ties, and many sets of people who come out even. Sums that are a cent off
// make plans that differ by a cent and a payment.
type Sums = round | nearly_round | any_size

// With few lines some groups are stuck, and with some, go-betweens are needed.
table Reach | lines_each: F64 {
  few       | 1.5
  several   | 3.5
  many      | 6.5
}

fn made_up_debts(edit rng: random.Rng, people: [Person], sums: Sums) -> List<Arrow> {
  var debts = List<Arrow>()
  for _ in 0..people.size / 2 + rng.below(people.size) {
    pair = rng.sample(people, 2)
    cents = match sums {
      :round => 500 * (1 + rng.below(3))
      :nearly_round => 500 * (1 + rng.below(3)) + rng.below(2)
      :any_size => 1 + rng.below(1_000_000_000)
    }

    debts.push(Arrow(pair[0], pair[1], cents))
  }

  debts
}

fn made_up_lines(edit rng: random.Rng, people: [Person], reach: Reach) -> List<Line> {
  var lines = List<Line>()
  for high in people {
    for low in people[..high] {
      if rng.chance(reach.lines_each / F64(people.size - 1)) { lines.push(Line(low, high)) }
    }
  }

  rng.shuffle(edit lines)
  lines
}

fn score_of_plan(debts: [Arrow], lines: [Line]) -> Score {
  payments = plan.settle(debts, lines).payments
  unsettled = everyone().sum(person => (net(debts, person) - net(payments, person)).abs())
  (unsettled, total(payments), payments.size)
}

fn expect_the_best_among(count: Int, seed: u32) {
  var rng = random.new(seed)
  for sums in Sums.all {
    for reach in Reach.all {
      debts = made_up_debts(edit rng, everyone()[..count], sums)
      lines = made_up_lines(edit rng, everyone()[..count], reach)
      expect score_of_plan(debts, lines) == flows.best_score(debts, lines, count)
    }
  }
}

test "eight friends get the best plan, whatever the amounts" (seed: u32) {
  set_time_limit(5m)
  expect_the_best_among(8, seed)
}

test "twelve friends get the best plan, whatever the amounts" (seed: u32) {
  set_time_limit(5m)
  expect_the_best_among(12, seed)
}

// A link holds debts and lines, and whoever opens it works the plan out again. If this fails, links
// that have already been sent give another list, or are refused if they have ticks.
test "ties between equally good plans are broken as they always have been" {
  set_time_limit(2m)
  var rng = random.new(1), plans = List<List<Arrow>>()
  for _ in 0..60 {
    for reach in Reach.all {
      debts = made_up_debts(edit rng, everyone()[..8], :round)
      plans.push(plan.settle(debts, made_up_lines(edit rng, everyone()[..8], reach)).payments)
    }
  }

  expect codec.hex(sha256.sha256(json.encode(plans))).first_bytes(16) == "31424f02e6dbc03d"
}
