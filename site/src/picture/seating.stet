// Where people sit. They're on a ring, which leaves the middle free for what joins them.
import math { pi }
import ../rules/arrow { Arrow, Person, max_people }
import ./point { Point }

// A phone gets a board of its own, since the wide one's words would be too small there.
pub table Shape | width: F64 | height: F64 | radius: F64 | most_labels: Int {
  wide          | 800.0      | 640.0       | 41.0        | 24
  narrow        | 400.0      | 470.0       | 32.0        | 11
}

pub fn Shape.center(self) -> Point { Point { x: @width / 2.0, y: @height / 2.0 } }

// `seats` is indexed by person, and `count` of them are in use.
pub data Ring { shape: Shape, seats: List<Point>, count: Int }

// The control point of a curve between two people. On a crowded ring it's pulled inward, since a
// straight line would seem to pass through whoever sits between them.
pub fn Ring.bend(self, a: Person, b: Person, least_pull: F64 = 0.0) -> Point {
  pull = max(F64(@count - 7) * 0.08, least_pull)
  @seats[a].toward(@seats[b], 0.5).toward(@shape.center(), pull)
}

// The SVG path of the line between two people.
pub fn Ring.road(self, a: Person, b: Person) -> Text {
  (start, control, end) = (@seats[a], @bend(a, b), @seats[b])
  "M {start.svg()} L {@edge(a, control).svg()} Q {control.svg()} {@edge(b, control).svg()} L {end.svg()}"
}

// The point on a person's disc that faces another point.
pub fn Ring.edge(self, person: Person, facing: Point) -> Point {
  @seats[person] + (facing - @seats[person]).with_length(@shape.radius)
}

// Seats people clockwise from the top. The result is indexed by person.
pub fn seats(shape: Shape, order: [Person]) -> List<Point> {
  center = shape.center()
  margin = shape.radius + 10.0
  var places = List.filled(max_people, center)
  for at, person in order {
    angle = 2.0 * pi * F64(at) / F64(order.size)
    places[person] = center
      + Point { x: angle.sin() * (center.x - margin), y: -angle.cos() * (center.y - margin) }
  }

  places
}

// An order in which no two arrows of a forest cross. People only move if some do cross.
pub fn untangled(order: [Person], forest: [Arrow]) -> List<Person> {
  if not has_crossing(order, forest) { return order }
  var seated = List<Person>()
  for person in order { seat_branch(person, forest, edit seated) }
  seated
}

// Each branch gets an unbroken stretch of the ring, so its arrows can't meet another's.
fn seat_branch(person: Person, forest: [Arrow], edit seated: List<Person>) {
  if seated.has(person) { return }
  seated.push(person)
  for arrow in forest {
    if arrow.from == person { seat_branch(arrow.to, forest, edit seated) }
    if arrow.to == person { seat_branch(arrow.from, forest, edit seated) }
  }
}

fn has_crossing(order: [Person], arrows: [Arrow]) -> Bool {
  chords = arrows.filter_map(arrow => {
    (from, to) = (try order.find(arrow.from), try order.find(arrow.to))
    some((min(from, to), max(from, to)))
  })

  chords.any(a => chords.any(b => a.0 < b.0 < a.1 < b.1))
}

test "people keep their seats unless arrows cross" {
  expect untangled([0, 1, 2, 3], [Arrow(0, 3, 5), Arrow(1, 2, 5)]) == [0, 1, 2, 3]
  expect untangled([0, 1, 2, 3], [Arrow(2, 0, 5), Arrow(1, 3, 5)]) == [0, 2, 1, 3]
}

test "any forest can be untangled, and nobody loses a seat" (parents: [Person; 12]) {
  order: List<Person> = [5, 11, 0, 7, 2, 9, 4, 1, 8, 3, 10, 6]
  forest =
    order.filter(child => parents[child] < child).map(child => Arrow(child, parents[child], 1))
  seated = untangled(order, forest)
  expect not has_crossing(seated, forest) and seated.sorted() == order.sorted()
}

test "people sit clockwise in the order given, whatever their numbers" {
  places = seats(:wide, [7, 0, 3, 1])
  expect [7, 0, 3, 1].map(person => places[person].svg())
    == ["400.0 51.0", "749.0 320.0", "400.0 589.0", "51.0 320.0"]
}
