// The picture. Lines and arrows are SVG, and the people and the labels are laid over them.
import ../picture/point { Point }
import ../picture/strands { Strand }
import ../rules/arrow { net }
import ../rules/trip { Friend }
import ../state/desk
import ../state/pen
import ../state/scene
import ../state/trips

pub view Board() {
  <div
    class="board board-{scene.shape.name} for-{desk.part.name}"
    class.many-lines={trips.lines.size > 16}
    on.pointermove={pen.move_to(on_board(event), event.id)}
    on.pointerup={pen.release(event.id)}
    on.pointercancel={pen.cancel()}
  >
    <svg
      viewBox="0 0 {scene.shape.width} {scene.shape.height}"
      role="presentation"
      on.click={pen.let_go()}
    >
      for line in trips.lines key (line.low, line.high) {
        <path
          class="road"
          class.idle={scene.is_idle(line)}
          d={scene.ring.road(line.low, line.high)}
        />
      }
      for strand in scene.drawn key (strand.thread.arrow.from, strand.thread.arrow.to) {
        <Yarn strand={strand}/>
      }
      if pen.start is some(person) and pen.tip is some(tip) {
        <path class="sketch person-{person}" d="M {scene.seats[person].svg()} L {tip.svg()}"/>
      }
    </svg>
    for friend in trips.trip.friends { <Token friend={friend}/> }
    for strand in scene.drawn key (strand.thread.arrow.from, strand.thread.arrow.to) {
      <Tag strand={strand}/>
    }
  </div>
}

// The event gives pixels, and the board may be drawn at any size.
fn on_board(event: PointerEvent) -> Point {
  Point { x: event.x, y: event.y } * (scene.shape.width / event.width)
}

fn percent_across(point: Point) -> F64 { point.x / scene.shape.width * 100.0 }

fn percent_down(point: Point) -> F64 { point.y / scene.shape.height * 100.0 }

view Yarn(strand: Strand) {
  <g class="yarn {strand.thread.look.name} person-{strand.thread.arrow.from}">
    <path class="shaft" d={strand.shaft} stroke-width={strand.width}/>
    <path class="head" d={strand.head}/>
  </g>
}

view Tag(strand: Strand) {
  at = strand.label_at else return

  <span
    class="tag {strand.thread.look.name} person-{strand.thread.arrow.from}"
    aria-hidden="true"
    style.left="{percent_across(at)}%"
    style.top="{percent_down(at)}%"
  >
    {strand.thread.label}
  </span>
}

view Token(friend: Friend) {
  live seat = scene.seats[friend.id]
  live position = trips.trip.currency.format_position(net(trips.debts, friend.id))

  // The empty on.pointermove makes the button keep the pointer, even off the board's edge.
  <button
    id="friend-{friend.id}"
    class="plain token person-{friend.id}"
    class.chosen={pen.start == friend.id or pen.target == friend.id}
    aria-label="{friend.name}, {@position}"
    on.pointerdown={if event.button == 0 { pen.press(friend.id, event.id) }}
    on.pointermove={}
    on.click={pen.click(friend.id, is_by_key: event.click_count == 0)}
    on.pointerenter={desk.point_at(:person(friend.id))}
    on.pointerleave={desk.point_at(none)}
    style.left="{percent_across(@seat)}%"
    style.top="{percent_down(@seat)}%"
  >
    <b class.long={friend.name.char_count() > 6}>{friend.name}</b>
    <small class.long={@position.char_count() > 9}>{@position}</small>
  </button>
}
