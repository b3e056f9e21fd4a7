// The picture. Lines and arrows are SVG, and the people and the labels are laid over them.
import ../picture/point { Point }
import ../picture/strands { Strand }
import ../rules/arrow { net }
import ../rules/trip { Friend }
import ../state/desk
import ../state/scene
import ../state/trips

pub view Board() {
  <div class="board board-{scene.shape.name} for-{desk.part.name}">
    <svg viewBox="0 0 {scene.shape.width} {scene.shape.height}" aria-hidden="true">
      for line in trips.lines key (line.low, line.high) {
        <path class="road" d="M {scene.seats[line.low].svg()} L {scene.seats[line.high].svg()}"/>
      }
      for strand in scene.drawn key (strand.thread.arrow.from, strand.thread.arrow.to) {
        <Yarn strand={strand}/>
      }
    </svg>
    for friend in trips.trip.friends { <Token friend={friend}/> }
    for strand in scene.drawn key (strand.thread.arrow.from, strand.thread.arrow.to) {
      <Tag strand={strand}/>
    }
  </div>
}

fn percent_across(point: Point) -> F64 { point.x / scene.shape.width * 100.0 }

fn percent_down(point: Point) -> F64 { point.y / scene.shape.height * 100.0 }

view Yarn(strand: Strand) {
  <g class="yarn {strand.thread.look.name} person-{strand.thread.arrow.from}">
    <path class="shaft" d={strand.shaft} stroke-width={strand.width}/>
    <path class="head" d={strand.head}/>
  </g>
}

view Tag(strand: Strand) {
  at = strand.label_at else return

  <span
    class="tag {strand.thread.look.name} person-{strand.thread.arrow.from}"
    aria-hidden="true"
    style.left="{percent_across(at)}%"
    style.top="{percent_down(at)}%"
  >
    {strand.thread.label}
  </span>
}

view Token(friend: Friend) {
  live seat = scene.seats[friend.id]
  live position = trips.trip.currency.format_position(net(trips.debts, friend.id))

  <div
    class="token person-{friend.id}"
    style.left="{percent_across(@seat)}%"
    style.top="{percent_down(@seat)}%"
  >
    <b class.long={friend.name.char_count() > 6}>{friend.name}</b>
    <small class.long={@position.char_count() > 9}>{@position}</small>
  </div>
}
