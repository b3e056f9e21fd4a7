// The steps by which a tangle of debts shrinks to its plan.
import ./arrow { Arrow, Person, everyone, total_between }
import ./leftovers { leftover_arrows }
import ./lines { Line }
import ./paths { Hop, shortest_path, spanning_forest }
import ./tangle { has_same_positions }

pub type Move =
  | start
  | cancel(circle: List<Person>, cents: Int)
  | reroute(path: List<Person>, cents: Int)
  | finish

// A move, and the arrows that are left after it.
pub data Step { move: Move, arrows: List<Arrow> }

pub fn tell(debts: [Arrow], lines: [Line], payments: [Arrow]) -> List<Step> {
  claim result.size >= 2
  claim every step in result { has_same_positions(step.arrows, debts) }

  var arrows = tangle.combine(debts)
  var steps: List<Step> = [Step { move: :start, arrows }]
  while cancel_a_circle(arrows) is some(step) {
    arrows = step.arrows
    steps.push(step)
  }

  // There's only one way for a forest to carry given net positions. So once every debt has been
  // moved onto a forest that has the plan's arrows, the amounts are the plan's too. It may join
  // a pair who have no line, for a leftover or for debts that cancel between two groups.
  ending = payments + leftover_arrows(debts, payments)
  forest = spanning_forest(hops(ending) + lines.map(line => (line.low, line.high)) + hops(arrows))
  while reroute_a_debt(arrows, forest) is some(step) {
    arrows = step.arrows
    steps.push(step)
  }

  steps.push(Step { move: :finish, arrows })
  steps
}

fn hops(arrows: [Arrow]) -> List<Hop> { arrows.map(arrow => (arrow.from, arrow.to)) }

// The shortest circle goes first, since it's the easiest to follow.
fn cancel_a_circle(arrows: [Arrow]) -> Step? {
  claim if result is some(step) { has_same_positions(step.arrows, arrows) }

  owing = hops(arrows)
  circles = everyone().filter_map(person => shortest_path(owing, person, person))
  circle = try circles.min_by(people => people.size)
  amounts = List.filled_by(circle.size - 1, at => total_between(arrows, circle[at], circle[at + 1]))
  cents = try amounts.min()

  var after: List<Arrow> = arrows
  tangle.cancel(edit after, circle, cents)
  Step { move: :cancel(circle, cents), arrows: after }
}

// Of the debts that aren't on the forest, this moves the one that leaves the fewest arrows.
fn reroute_a_debt(arrows: [Arrow], forest: [Hop]) -> Step? {
  claim if result is some(step) { has_same_positions(step.arrows, arrows) }

  strays = arrows.filter(debt => not forest.has((debt.from, debt.to)))
  chosen = try strays.min_by(debt => rerouted(arrows, debt, forest).arrows.size)
  rerouted(arrows, chosen, forest)
}

fn rerouted(arrows: [Arrow], debt: Arrow, forest: [Hop]) -> Step {
  claim has_same_positions(result.arrows, arrows)

  path = shortest_path(forest, debt.from, debt.to) else panic("the forest doesn't reach a creditor")
  var after: List<Arrow> = arrows
  tangle.reroute(edit after, path, debt.cents)
  Step { move: :reroute(path, debt.cents), arrows: after }
}
