import ./plan { settle }
import ./samples

fn said(move: Move) -> Text {
  trip = samples.lisbon()
  caption = describe(move, trip, settle(trip.arrows(), trip.lines))
  "{caption.headline} {caption.detail}"
}

expect said(:cancel([0, 1, 0], 1240)).starts_with("Ana and Ben owe each other. €12.40 comes off")
expect said(:cancel([0, 4, 1, 0], 5)).starts_with("Ana → Elif → Ben → Ana is a circle.")
expect said(:reroute([0, 7, 2, 1], 5)).starts_with("Ana needn't pay Ben separately.")

expect said(:reroute([3, 6, 0, 7, 2], 1125))
  == "Dev has no line to Cleo. That debt of €11.25 is passed along through Gus, Ana and Hana."

expect said(:finish)
  == "20 debts become 7 payments. €236.40 changes hands to clear €552.40 of debt."

// Dev has no line to Ben, so the caption mustn't suggest that money can go that way.
expect said(:reroute([3, 1, 2], 5)).ends_with("is pooled with what's left over, by way of Ben.")
