// The sums behind the claims in leaving.stet.
part of trip

proof fn what_is_erased(trip: Trip, leaver: Person) {
  claim every person: Person {
    still_due(
      trip.debts.filter(debt => not debt.arrow.touches(leaver)),
      trip.paid.filter(made => not made.touches(leaver)),
      person,
    ) == outstanding(trip, person) - dealings(trip, leaver, person)
  } by {
    debts_erased(trip.debts, leaver, person)
  }
}

proof fn debts_erased(debts: [Debt], leaver: Person, person: Person) {
  claim position(debts.map(debt => debt.arrow), person)
    == position(
      debts.filter(debt => not debt.arrow.touches(leaver)).map(debt => debt.arrow),
      person,
    ) + position(debts.map(debt => debt.arrow).filter(arrow => arrow.touches(leaver)), person)
}
