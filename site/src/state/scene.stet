// What the board shows at this moment.
import ../picture/frames
import ../picture/seating { Shape }
import ../picture/strands { Thread }
import ../rules/tangle
import ./desk
import ./playback
import ./settlement
import ./trips

pub var shape = shape_for_window()

pub live seats = seating.seats(@shape, trips.trip.people())

live tangled = tangle.combine(trips.debts)

// One scale serves the whole story, so an arrow only gets thinner when its amount does.
live thickest = (@tangled + settlement.plan.payments).map(arrow => arrow.cents).max() else 1

live threads = match desk.part {
  :debts => frames.still(@tangled, trips.trip.currency)
  :settle => frames.at_step(playback.steps, playback.at, trips.lines, trips.trip.currency)
}

pub live drawn = strands.lay_out(spotlit(@threads), @shape, @seats, @thickest, 1.0)

// The middle of the story has its own arrows to point out, so it ignores the spotlight.
fn spotlit(all: [Thread]) -> List<Thread> {
  if not playback.is_finished { return all }
  spotlight = desk.spotlight else return all
  all.map(thread => if spotlight.shines_on(thread.arrow) { thread } else { thread.dimmed() })
}

fn shape_for_window() -> Shape {
  if Window.size().0 < 620 { :narrow } else { :wide }
}

task follow_window {
  loop {
    await Window.wait_for(["resize"])
    @shape = shape_for_window()
  }
}
