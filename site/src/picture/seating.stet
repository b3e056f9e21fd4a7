// Where people sit. They're on a ring, so a straight line between two never meets a third.
import math { pi }
import ../rules/arrow { Person, max_people }
import ./point { Point }

// A phone gets a board of its own, since the wide one's words would be too small there.
pub table Shape | width: F64 | height: F64 | radius: F64 | most_labels: Int {
  wide          | 800.0      | 640.0       | 41.0        | 24
  narrow        | 400.0      | 470.0       | 32.0        | 11
}

pub fn Shape.center(self) -> Point { Point { x: @width / 2.0, y: @height / 2.0 } }

// Seats people clockwise from the top. The result is indexed by person.
pub fn seats(shape: Shape, order: [Person]) -> List<Point> {
  center = shape.center()
  margin = shape.radius + 10.0
  var places = List.filled(max_people, center)
  for at, person in order {
    angle = 2.0 * pi * F64(at) / F64(order.size)
    places[person] = center
      + Point { x: angle.sin() * (center.x - margin), y: -angle.cos() * (center.y - margin) }
  }

  places
}

test "people sit clockwise in the order given, whatever their numbers" {
  places = seats(:wide, [7, 0, 3, 1])
  expect [7, 0, 3, 1].map(person => places[person].svg())
    == ["400.0 51.0", "749.0 320.0", "400.0 589.0", "51.0 320.0"]
}
