// The sums behind the claims in leaving.stet.
part of trip

proof fn what_is_erased(trip: Trip, leaver: Person) {
  claim every person: Person {
    still_due(
      trip.entries.filter_map(entry => entry.without(leaver)),
      trip.paid.filter(made => not made.touches(leaver)),
      person,
    ) == outstanding(trip, person) - dealings(trip, leaver, person)
  }
}
