// Which arrows to show at a step of the story, and which of them to point out.
import ../rules/arrow { Arrow, total_between }
import ../rules/lines { can_pay }
import ../rules/money { Currency }
import ../rules/story { Step }
import ../rules/trip { Trip }
import ./strands { Thread }

pub fn at_step(steps: [Step], at: Int, trip: Trip) -> List<Thread> {
  (arrows, currency) = (steps[at].arrows, trip.currency)
  match steps[at].move {
    :start => still(arrows, currency)
    :cancel(_, _) | :reroute(_, _) => changing(steps[at - 1].arrows, arrows, currency)
    :finish => still(arrows, currency).map(thread => with_outcome(thread, trip))
  }
}

pub fn still(arrows: [Arrow], currency: Currency) -> List<Thread> {
  arrows.map(arrow => Thread { arrow, label: currency.format_short(arrow.cents) })
}

// An arrow that has just gone is left as an outline, so that a paused step still makes sense.
fn changing(before: [Arrow], after: [Arrow], currency: Currency) -> List<Thread> {
  gone = before.filter(arrow => total_between(after, arrow.from, arrow.to) == 0)
  outlines = still(gone, currency).map(thread => Thread { ..thread, look: :gone })
  outlines + still(after, currency).map(thread => compare(thread, before, currency))
}

fn compare(thread: Thread, before: [Arrow], currency: Currency) -> Thread {
  was = total_between(before, thread.arrow.from, thread.arrow.to)
  if was == thread.arrow.cents { return Thread { ..thread, look: :dimmed } }
  label = if was == 0 { thread.label } else { "{currency.format_short(was)} → {thread.label}" }
  Thread { ..thread, label, look: :lit }
}

fn with_outcome(thread: Thread, trip: Trip) -> Thread {
  if trip.paid.has(thread.arrow) {
    return Thread { ..thread, label: "✓ {thread.label}", look: :paid }
  }

  if can_pay(trip.lines, thread.arrow.from, thread.arrow.to) { return thread }
  Thread { ..thread, label: "{thread.label} left over", look: :leftover }
}

test "a step shows what went, what changed, what's new and what stayed" {
  before = [Arrow(0, 1, 500), Arrow(0, 2, 100), Arrow(3, 4, 700)]
  after = [Arrow(0, 2, 600), Arrow(2, 1, 500), Arrow(3, 4, 700)]
  shown = changing(before, after, :dollar).map(thread => "{thread.look.name} {thread.label}")
  expect shown == ["gone $5", "lit $1 → $6", "lit $5", "dimmed $7"]
}
