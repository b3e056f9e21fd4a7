// Putting another trip in place of the open one, whether it's a link's, a sample or an empty one.
// If the person has work of their own to lose, it waits as an offer until they've answered.
import ../rules/trip { Trip }
import ./desk
import ./trips

// A trip that's waiting for leave to replace the person's own, and the part to open it at.
// dialog.confirm can't ask that, since it's declined when a link changes only the fragment.
pub data Offer { trip: Trip, part: desk.Part }

pub var offer: Offer? = none

pub fn propose(trip: Trip, part: desk.Part) {
  trips.catch_up()
  @offer = Offer { trip, part }
  if not trips.has_own_work or trip == trips.trip { accept() }
}

// A yes only counts for the trip that the question showed. Otherwise it stays open, up to date.
pub fn accept() {
  asked_about = copy trips.trip
  trips.catch_up()
  if trips.trip != asked_about { return }
  accepted = @offer.take() else return
  trips.open(accepted.trip)
  desk.open(accepted.part)
  if accepted.part == :friends { Window.focus("new-friend") }
}

pub fn decline() { @offer = none }
