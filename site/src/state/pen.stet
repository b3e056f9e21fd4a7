// Drawing on the board, by dragging from one person to another or by pressing each in turn.
import browser
import ../picture/point { Point }
import ../rules/arrow { Person }
import ../rules/lines { Line, can_pay }
import ./desk
import ./scene
import ./trips

// `tip` is none until the pointer has left the person, so that a shaky press is still a press.
data Drag { from: Person, pointer: Int, tip: Point? = none }

var drag: Drag? = none
var picked: Person? = none

// The browser follows a drag with a click on the person where it began.
var was_dragged = false

pub live is_down = @drag is not none

pub live start: Person? = if @drag is some(drag) and drag.tip is not none {
  drag.from
} else {
  @picked
}

pub live target: Person? = if @drag?.tip is some(point) { person_at(point) } else { none }
pub live tip: Point? = if @target is some(person) { scene.seats[person] } else { @drag?.tip }

fn person_at(point: Point) -> Person? {
  trips.trip.people()
    .first_where(person => scene.seats[person].distance_to(point) <= scene.shape.radius * 1.2)
}

pub fn press(person: Person, pointer: Int) {
  // A finger's drag moves no focus by itself, and a name is only saved as its field is left.
  // Window.focus would scroll the board from under the finger.
  if desk.part == :friends and document.get_element_by_id("friend-{person}") is some(token) {
    token.focus(prevent_scroll: true)
  }

  @was_dragged = false
  if desk.part != :settle { @drag = Drag { from: person, pointer } }
}

pub fn move_to(point: Point, pointer: Int) {
  held = copy (@drag else return)
  if held.pointer != pointer or (held.tip is none and person_at(point) == held.from) { return }
  @drag = Drag { ..held, tip: point }
  (@picked, @was_dragged) = (none, true)
}

pub fn release(pointer: Int) {
  held = copy (@drag else return)
  if held.pointer != pointer { return }
  dropped_on = @target
  @drag = none
  if dropped_on is some(to) { connect(held.from, to) }
}

pub fn click(person: Person, is_by_key: Bool) {
  if @was_dragged and not is_by_key { return }
  if desk.part == :settle { return desk.point_at(:person(person)) }
  if @picked.take() is some(from) { connect(from, person) } else { @picked = person }
}

pub fn cancel() { (@drag, @picked) = (none, none) }

// Escape and a press on an empty spot both bring back the whole board.
pub fn let_go() {
  cancel()
  desk.point_at(none)
}

fn connect(from: Person, to: Person) {
  if from == to { return }
  if desk.part == :lines {
    trips.change(it => it.set_line(Line(from, to), not can_pay(it.lines, from, to)))
  } else {
    desk.open(:debts)
    desk.open_form(:debt(from, to, none))
  }
}

// Half an arrow mustn't be finished as a line, or with someone who has left.
task follow_changes {
  restart on desk.part, desk.form, trips.trip.people()

  cancel()
}
