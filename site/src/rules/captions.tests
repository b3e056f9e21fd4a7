import ./leftovers { leftover_arrows }
import ./lines { Line }
import ./plan { settle }
import ./samples

fn said(move: Move) -> Text {
  trip = samples.lisbon()
  caption = describe(move, trip, settle(trip.arrows(), trip.lines))
  "{caption.headline} {caption.detail}"
}

expect said(:cancel([0, 1, 0], 1240)).starts_with("Ana and Ben owe each other. €12.40 comes off")

expect said(:cancel([0, 4, 1, 0], 5))
  .starts_with("Ana \u{200e}→ Elif \u{200e}→ Ben \u{200e}→ Ana is a circle.")

expect said(:reroute([0, 7, 2, 1], 5)).starts_with("Ana needn't pay Ben separately.")

expect said(:reroute([3, 6, 0, 7, 2], 1125))
  == "Dev has no line to Cleo. That debt of €11.25 is passed along through Gus, Ana and Hana."

expect said(:finish)
  == "8 debts and 6 bills become 7 payments. €236.40 changes hands to clear €552.40 of debt."

// Dev has no line to Ben, so the caption mustn't suggest that money can go that way.
expect said(:reroute([3, 1, 2], 5)).ends_with("is set against others, by way of Ben.")

test "a circle of right-to-left names still runs from left to right" {
  trip = samples.build("", :euro, ["\u{5d0}", "\u{5d1}", "\u{5d2}"], [], [])
  expect describe(:cancel([0, 1, 2, 0], 5), trip, settle([], [])).headline
    == "\u{5d0} \u{200e}→ \u{5d1} \u{200e}→ \u{5d2} \u{200e}→ \u{5d0} is a circle."
}

const six = ["A", "B", "C", "D", "E", "F"]

type OneOfSix = Int where 0 <= it < 6
data Pair { a: OneOfSix, b: OneOfSix } where a != b

// Equal debts and few lines make groups that come out even, beside others that don't.
fn trip_of(owings: [Pair], joined: [Pair]) -> Trip {
  owed = owings.map(pair => (six[pair.a], six[pair.b], 500, ""))
  samples.build("", :euro, six, owed, joined.map(pair => (six[pair.a], six[pair.b])))
}

test "a debt is said to be left over just when it's moved onto an arrow that is" (
  owings: [Pair; 5],
  joined: [Pair; 3],
) {
  trip = trip_of(owings, joined)
  agreed = settle(trip.arrows(), trip.lines)
  leftovers = leftover_arrows(trip.arrows(), agreed.payments).map(debt => Line(debt.from, debt.to))
  for step in story.tell(trip.arrows(), trip.lines, agreed.payments) {
    :reroute(path, _) = step.move else continue
    legs = List.filled_by(path.size - 1, at => Line(path[at], path[at + 1]))
    detail = describe(step.move, trip, agreed).detail
    expect detail.contains("left over") == legs.any(leg => leftovers.has(leg))
    expect detail.contains("passed along") == legs.all(leg => trip.lines.has(leg))
  }
}

test "every arrow in a caption has a left-to-right mark" (owings: [Pair; 8], joined: [Pair; 3]) {
  trip = trip_of(owings, joined)
  agreed = settle(trip.arrows(), trip.lines)
  for step in story.tell(trip.arrows(), trip.lines, agreed.payments) {
    caption = describe(step.move, trip, agreed)
    expect not "{caption.headline} {caption.detail}".replace("\u{200e}→", "").contains("→")
  }
}
