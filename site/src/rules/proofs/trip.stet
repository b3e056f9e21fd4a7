// The sums behind the claims in leaving.stet.
part of trip

proof fn what_is_erased(trip: Trip, leaver: Person) {
  claim every other: Person {
    position(
      trip.debts.filter(debt => not debt.arrow.touches(leaver)).map(debt => debt.arrow),
      other,
    ) - position(trip.paid.filter(made => not made.touches(leaver)), other)
      == outstanding(trip, other) - owed_by(trip, leaver, other) + got_from(trip, leaver, other)
  } by {
    debts_erased(trip.debts, leaver, other)
  }
}

proof fn debts_erased(debts: [Debt], leaver: Person, other: Person) {
  claim position(debts.map(debt => debt.arrow), other)
    == position(debts.filter(debt => not debt.arrow.touches(leaver)).map(debt => debt.arrow), other)
      + debts.sum(debt => if debt.is_repayment { 0 } else { gain_from(debt.arrow, leaver, other) })
      + debts.sum(debt => if debt.is_repayment { gain_from(debt.arrow, leaver, other) } else { 0 })
}

proof fn dealings_cancel(trip: Trip, leaver: Person) {
  claim everyone().sum(other => got_from(trip, leaver, other) - owed_by(trip, leaver, other)) == 0
  claim outstanding(trip, leaver) == owed_by(trip, leaver, leaver) - got_from(trip, leaver, leaver)

  debts = trip.debts.map(debt => debt.arrow).filter(arrow => arrow.touches(leaver))
  paid = trip.paid.filter(made => made.touches(leaver))
  prove every other: Person {
    got_from(trip, leaver, other) - owed_by(trip, leaver, other)
      == position(paid, other) - position(debts, other)
  }

  promises.positions_cancel(debts, everyone())
  promises.positions_cancel(paid, everyone())
  promises.remainders_add_up(paid, debts, everyone())
}
