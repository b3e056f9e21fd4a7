// A second way to find what the best plan costs. Unlike a brute force, it's as quick for large
// amounts as for small, and unlike the search, it moves money about and builds no trees.
import ./arrow { Arrow }
import ./lines { Line }

// The money left unsettled, the money moved, and the number of payments. The least is the best.
pub type Score = (Int, Int, Int)

// Payments join people into parties, and a party needs one payment fewer than it has members. So
// this works out the cheapest way for each possible party to settle by itself, and then tries every
// way of dividing people into parties. A set of people has a bit for each of 0..count.
pub fn best_score(debts: [Arrow], lines: [Line], count: Int) -> Score {
  alone = List.filled_by(1 << count, party => score_alone(debts, lines, count, party))
  var best: List<Score> = [(0, 0, 0)]
  for people in 1..alone.size {
    var least = alone[people], party = people
    while party > 0 {
      (own, rest) = (alone[party], best[people - party])
      divided = (own.0 + rest.0, own.1 + rest.1, own.2 + rest.2)
      if divided < least { least = divided }
      party = (party - 1) & people
    }

    best.push(least)
  }

  best[best.size - 1]
}

// `cents` is negative if the money goes from `high` to `low`.
data Flow { low: Int, high: Int, cents: Int = 0 }

// The cheapest way to bring one more cent to someone. Each leg is a flow's place, with 1 for going
// from low to high, and -1 for going back.
data Route { debtor: Int, cost: Int = 0, legs: List<(Int, Int)> = [] }

// Sending each sum by the cheapest route that's left gives the cheapest flow, as long as a route
// may take back what an earlier one sent. This is the textbook method of successive shortest paths.
fn score_alone(debts: [Arrow], lines: [Line], count: Int, party: Int) -> Score {
  members = List.filled_by(count, person => person).filter(person => (party >> person) & 1 == 1)
  var left = List.filled(count, 0)
  for debt in debts {
    if members.has(debt.from) { left[debt.from] -= debt.cents }
    if members.has(debt.to) { left[debt.to] += debt.cents }
  }

  var flows = lines
    .filter(line => members.has(line.low) and members.has(line.high))
    .map(line => Flow { low: line.low, high: line.high })
  while cheapest_route(left, flows) is some((creditor, route)) {
    var cents = min(-left[route.debtor], left[creditor])
    for (at, way) in route.legs {
      if flows[at].cents * way < 0 { cents = min(cents, flows[at].cents.abs()) }
    }

    for (at, way) in route.legs { flows[at].cents += cents * way }
    left[route.debtor] += cents
    left[creditor] -= cents
  }

  (left.sum(cents => cents.abs()), flows.sum(flow => flow.cents.abs()), members.size - 1)
}

// From anyone who still owes, to whoever is still owed and is the cheapest to reach.
fn cheapest_route(left: [Int], flows: [Flow]) -> (Int, Route)? {
  var routes = List<Route?>.filled(left.size, none), has_improved = true
  for debtor, cents in left {
    if cents < 0 { routes[debtor] = Route { debtor } }
  }

  while replace(edit has_improved, false) {
    for at, flow in flows {
      for (from, to, way) in [(flow.low, flow.high, 1), (flow.high, flow.low, -1)] {
        route = routes[from] else continue
        cost = route.cost + if flow.cents * way < 0 { -1 } else { 1 }
        if routes[to] is some(known) and known.cost <= cost { continue }
        routes[to] = Route { debtor: route.debtor, cost, legs: route.legs + [(at, way)] }
        has_improved = true
      }
    }
  }

  var reached = List<(Int, Route)>()
  for creditor, cents in left {
    if cents > 0 and routes[creditor] is some(route) { reached.push((creditor, route)) }
  }

  reached.min_by(it => it.1.cost)
}

test "a later route takes back what an earlier one sent" {
  // 0 pays 2 at first, but only 0 has a line to 3.
  debts = [Arrow(0, 2, 500), Arrow(1, 3, 500)]
  expect best_score(debts, [Line(0, 2), Line(0, 3), Line(1, 2)], 4) == (0, 1000, 2)
}
