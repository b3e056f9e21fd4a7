// Works out the curve, the head and the label's place for each arrow on the board.
import ../rules/arrow { Arrow }
import ./point { Point }
import ./seating { Ring }

pub type Look = usual | lit | dimmed | gone | paid | leftover

// An arrow, and how to show it.
pub data Thread { arrow: Arrow, label: Text, look: Look = :usual }

pub fn Thread.dimmed(self) -> Thread { Thread { ..self, look: :dimmed } }

// A thread that's ready to draw. `shaft` and `head` are SVG paths.
pub data Strand { thread: Thread, shaft: Text, head: Text, width: F64, label_at: Point? }

const label_height = 22.0

// A quadratic Bézier curve.
data Curve { start: Point, control: Point, end: Point }

fn Curve.at(self, share: F64) -> Point {
  @start.toward(@control, share).toward(@control.toward(@end, share), share)
}

// With no bow, an arrow lies on its line. With one, it swings left to clear an arrow that comes
// back.
fn Curve.of(arrow: Arrow, ring: Ring, bow: F64) -> Curve {
  (from, to) = (arrow.from, arrow.to)
  left = (ring.seats[to] - ring.seats[from]).quarter_turn().with_length(ring.shape.radius * 0.8)
  control = ring.bend(from, to).toward(ring.bend(from, to, least_pull: 0.2) + left, bow)
  end = ring.edge(to, control) + (control - ring.seats[to]).with_length(3.0)
  Curve { start: ring.edge(from, control), control, end }
}

// The room that a label or a person takes.
data Patch { center: Point, width: F64, height: F64 }

fn Patch.overlap(self, other: Patch) -> F64 {
  across = (@width + other.width) / 2.0 - (@center.x - other.center.x).abs()
  down = (@height + other.height) / 2.0 - (@center.y - other.center.y).abs()
  max(across, 0.0) * max(down, 0.0)
}

// An arrow for `thickest` cents is as thick as any gets. `bow` goes from 0 to 1.
pub fn lay_out(threads: [Thread], ring: Ring, thickest: Int, bow: F64) -> List<Strand> {
  (shape, seats) = (ring.shape, ring.seats)
  is_crowded = threads.count(thread => thread.look != :dimmed) > shape.most_labels
  var taken =
    seats.map(center => Patch { center, width: shape.radius * 2.0, height: shape.radius * 2.0 })
  var strands = List<Strand>()
  for thread in threads {
    curve = Curve.of(thread.arrow, ring, bow)
    has_label = thread.look != :dimmed and not is_crowded
    label_at = if has_label {
      some(place_label(thread.label, curve, shape.center(), edit taken))
    } else {
      none
    }

    share = min(F64(thread.arrow.cents) / F64(thickest), 1.0)
    strands.push(strand(thread, curve, 1.5 + share * shape.radius / 6.0, label_at))
  }

  strands
}

fn strand(thread: Thread, curve: Curve, width: F64, label_at: Point?) -> Strand {
  forward = (curve.end - curve.control).with_length(9.0 + width * 1.4)
  neck = curve.end - forward
  wing = forward.quarter_turn() * 0.5
  shaft = "M {curve.start.svg()} Q {curve.control.svg()} {neck.svg()}"
  head = "M {curve.end.svg()} L {(neck + wing).svg()} L {(neck - wing).svg()} Z"
  Strand { thread, shaft, head, width, label_at }
}

// Slides a label along its arrow to where it covers the least.
fn place_label(label: Str, curve: Curve, middle: Point, edit taken: List<Patch>) -> Point {
  width = 14.0 + 7.5 * F64(label.char_count())
  aside = curve.room_for_label(width, middle)
  options = [0.47, 0.38, 0.57, 0.3, 0.66, 0.22, 0.74, 0.14].map(share => Patch {
    center: curve.at(share) + aside,
    width,
    height: label_height,
  })

  best = options.min_by(option => covered_area(option, taken)) else panic("a label has no options")
  taken.push(best)
  best.center
}

// A label would hide a short arrow, so it stands beside it, toward the middle of the board.
fn Curve.room_for_label(self, width: F64, middle: Point) -> Point {
  if @start.distance_to(@end) > width + 20.0 { return Point {} }
  inward = (middle - @at(0.5)).with_length(1.0)
  Point { x: inward.x * (width / 2.0 + 2.0), y: inward.y * label_height }
}

fn covered_area(patch: Patch, others: [Patch]) -> Int {
  others.sum(other => patch.overlap(other).to_int_clamped(0, 1_000_000))
}

const pair = Ring {
  shape: :wide,
  seats: [Point { x: 100.0, y: 100.0 }, Point { x: 700.0, y: 100.0 }],
  count: 2,
}

test "an arrow starts at whoever owes, and its tip is at whoever is owed" {
  drawn = lay_out([Thread { arrow: Arrow(0, 1, 5), label: "" }], pair, 5, 0.0)[0]
  expect drawn.shaft.starts_with("M 141.0 100.0") and drawn.head.starts_with("M 656.0 100.0")
}

test "a larger amount is thicker, and labels move out of each other's way" {
  threads = [
    Thread { arrow: Arrow(0, 1, 500), label: "$5" },
    Thread { arrow: Arrow(0, 1, 900), label: "$9" },
  ]
  [small, large] = lay_out(threads, pair, 900, 0.0) else panic("not two strands")
  expect small.width < large.width
  expect small.label_at is some(a) and large.label_at is some(b) and a.distance_to(b) > 29.0
}
