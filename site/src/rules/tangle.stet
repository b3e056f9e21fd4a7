// The two ways to redraw a web of debts. Neither changes anyone's net position.
import ./arrow { Arrow, Person, gain, position }

// Adds up the debts that go the same way between the same two people.
pub fn combine(debts: [Arrow]) -> List<Arrow> {
  claim has_same_positions(result, debts)

  var arrows = List<Arrow>()
  for debt in debts { add(edit arrows, debt) }
  arrows
}

pub spec fn has_same_positions(arrows: [Arrow], debts: [Arrow]) -> Bool {
  every person: Person { position(arrows, person) == position(debts, person) }
}

// Takes the same amount off each arrow of a circle, whose first person is also its last.
pub fn cancel(edit arrows: List<Arrow>, circle: [Person], cents: Int) {
  require circle.size > 0 and circle[0] == circle[circle.size - 1]
  claim has_same_positions(arrows, old arrows)

  owe_along(edit arrows, circle.reversed(), cents)
}

// Has a debt go from person to person, in place of straight from the path's first to its last.
pub fn reroute(edit arrows: List<Arrow>, path: [Person], cents: Int) {
  require path.size > 0
  claim has_same_positions(arrows, old arrows)

  owe(edit arrows, Arrow(path[path.size - 1], path[0], cents))
  owe_along(edit arrows, path, cents)
}

fn owe_along(edit arrows: List<Arrow>, path: [Person], cents: Int) {
  require path.size > 0
  claim every person: Person {
    position(arrows, person)
      == position(old arrows, person)
        + (if person == path[path.size - 1] { cents } else { 0 })
        - (if person == path[0] { cents } else { 0 })
  }

  for at in 1..path.size { owe(edit arrows, Arrow(path[at - 1], path[at], cents)) }
}

// Adds a debt, after setting it against any that goes the other way.
fn owe(edit arrows: List<Arrow>, debt: Arrow) {
  claim every person: Person {
    position(arrows, person) == position(old arrows, person) + gain(debt, person)
  }

  at = arrows.find_where(arrow => arrow.goes(debt.to, debt.from)) else return add(edit arrows, debt)
  left = arrows.remove(at).cents - debt.cents
  if left > 0 { add(edit arrows, Arrow(debt.to, debt.from, left)) }
  if left < 0 { add(edit arrows, Arrow(debt.from, debt.to, -left)) }
}

fn add(edit arrows: List<Arrow>, debt: Arrow) {
  claim every person: Person {
    position(arrows, person) == position(old arrows, person) + gain(debt, person)
  }

  at = arrows.find_where(arrow => arrow.goes(debt.from, debt.to)) else return arrows.push(debt)
  arrows[at] = Arrow(debt.from, debt.to, arrows[at].cents + debt.cents)
}

test "debts that go the same way become one arrow" {
  expect combine([Arrow(0, 1, 5), Arrow(1, 0, 2), Arrow(0, 1, 4)])
    == [Arrow(0, 1, 9), Arrow(1, 0, 2)]
}

test "canceling a circle removes its smallest arrow and shrinks the others" {
  var arrows: List<Arrow> = [Arrow(0, 1, 5), Arrow(1, 2, 3), Arrow(2, 0, 9)]
  cancel(edit arrows, [0, 1, 2, 0], 3)
  expect arrows == [Arrow(2, 0, 6), Arrow(0, 1, 2)]
}

test "a rerouted debt joins the arrows on its way, and can turn one round" {
  var arrows: List<Arrow> = [Arrow(0, 2, 5), Arrow(0, 1, 1), Arrow(2, 1, 3)]
  reroute(edit arrows, [0, 1, 2], 5)
  expect arrows == [Arrow(0, 1, 6), Arrow(1, 2, 2)]
}
