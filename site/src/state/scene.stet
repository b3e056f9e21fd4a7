// What the board shows at this moment.
import ../picture/seating { Shape }
import ../picture/strands { Thread }
import ../rules/tangle
import ./trips

pub var shape = shape_for_window()

pub live seats = seating.seats(@shape, trips.trip.people())

live arrows = tangle.combine(trips.debts)
live thickest = @arrows.map(arrow => arrow.cents).max() else 1

live threads =
  @arrows.map(arrow => Thread { arrow, label: trips.trip.currency.format_short(arrow.cents) })

pub live drawn = strands.lay_out(@threads, @shape, @seats, @thickest, 1.0)

fn shape_for_window() -> Shape {
  if Window.size().0 < 620 { :narrow } else { :wide }
}

task follow_window {
  loop {
    await Window.wait_for(["resize"])
    @shape = shape_for_window()
  }
}
