// What the board shows at this moment.
import ../picture/frames
import ../picture/seating { Ring, Shape }
import ../picture/strands { Thread }
import ../rules/arrow { everyone }
import ../rules/lines { Line }
import ../rules/tangle
import ./desk { Spotlight }
import ./pen
import ./playback
import ./settlement
import ./trips

const glide_ms = 900.0

pub var shape = shape_for_window()

live is_at_ending = desk.part == :settle and playback.is_finished

// At the ending, people glide to seats where no arrows cross, and the arrows settle onto their
// lines. This is how far that has got, from 0 to 1.
var tidiness = 0.0

live usual_seats = seating.seats(@shape, trips.trip.people())

live tidy_order =
  seating.untangled(trips.trip.people(), settlement.plan.payments + settlement.leftovers)

live tidy_seats = seating.seats(@shape, @tidy_order)

pub live seats =
  everyone().map(person => @usual_seats[person].toward(@tidy_seats[person], @tidiness))

pub live ring = Ring { shape: @shape, seats: @seats, count: trips.trip.friends.size }

live tangled = tangle.combine(trips.debts)

// One scale serves the whole story, so an arrow only gets thinner when its amount does.
live thickest = (@tangled + settlement.plan.payments).map(arrow => arrow.cents).max() else 1

live threads = match desk.part {
  :friends | :debts => frames.still(@tangled, trips.trip.currency)
  :lines => frames.still(@tangled, trips.trip.currency).map(thread => thread.dimmed())
  :settle => frames.at_step(playback.steps, playback.at, trips.trip)
}

pub live drawn = strands.lay_out(spotlit(@threads), @ring, @thickest, 1.0 - @tidiness)

// A line that no payment needs fades at the ending.
pub fn is_idle(line: Line) -> Bool {
  @is_at_ending and settlement.plan.payments.all(payment => Line(payment.from, payment.to) != line)
}

// The middle of the story has its own arrows to point out, so it ignores the spotlight.
fn spotlit(all: [Thread]) -> List<Thread> {
  if not playback.is_finished { return all }

  // A finger can't hover, so whoever has been pressed gets the spotlight too.
  spotlight = desk.spotlight else Spotlight.person(pen.start else return all)
  all.map(thread => if spotlight.shines_on(thread.arrow) { thread } else { thread.dimmed() })
}

// It pauses for a drag, which is aimed at where people are.
task glide {
  run while not pen.is_down
  restart on @is_at_ending

  (from, to) = (@tidiness, if @is_at_ending { 1.0 } else { 0.0 })
  if from == to or Window.matches_media("(prefers-reduced-motion: reduce)") {
    @tidiness = to
    return
  }

  began = await Window.next_frame()
  var share = 0.0
  while share < 1.0 {
    share = min((await Window.next_frame() - began) / glide_ms, 1.0)
    eased = share * share * (3.0 - 2.0 * share)
    @tidiness = from * (1.0 - eased) + to * eased
  }
}

fn shape_for_window() -> Shape {
  if Window.size().0 < 620 { :narrow } else { :wide }
}

task follow_window {
  loop {
    await Window.wait_for(["resize"])
    @shape = shape_for_window()
  }
}
