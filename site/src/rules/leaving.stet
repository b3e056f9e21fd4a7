// Removing a friend, without forgetting the money that they passed on for others.
part of trip

// What `other` was owed by the leaver, in the debts that were entered between the two.
pub spec fn owed_by(trip: Trip, leaver: Person, other: Person) -> Int {
  trip.debts.sum(debt => if debt.is_repayment { 0 } else { gain_from(debt.arrow, leaver, other) })
}

// What `other` has had from the leaver, less what they've handed to them.
pub spec fn got_from(trip: Trip, leaver: Person, other: Person) -> Int {
  trip.paid.sum(made => gain_from(made, leaver, other))
    - trip.debts.sum(debt => if debt.is_repayment {
      gain_from(debt.arrow, leaver, other)
    } else {
      0
    })
}

spec fn gain_from(arrow: Arrow, leaver: Person, other: Person) -> Int {
  if arrow.from == leaver or arrow.to == leaver { gain(arrow, other) } else { 0 }
}

// They hold nobody's money, and each debt of their own has been paid between the two who had it.
pub spec fn has_settled_up(trip: Trip, leaver: Person) -> Bool {
  outstanding(trip, leaver) == 0 and every other: Person {
    other == leaver or is_part_of(owed_by(trip, leaver, other), got_from(trip, leaver, other))
  }
}

// Their debts, lines and payments go with them, but what they passed on counts as paid directly.
pub fn Trip.remove_friend(edit self, leaver: Person) {
  claim succeeds == (outstanding(old self, leaver) == 0)
  claim @friends == (old @friends).filter(friend => friend.id != leaver)
  claim @lines == (old @lines).filter(line => not line.touches(leaver))
  claim begins_with(@debts, (old @debts).filter(debt => not debt.arrow.touches(leaver)))
  claim every other: Person {
    other == leaver
      or outstanding(self, other)
        == outstanding(old self, other)
          - owed_by(old self, leaver, other)
          + got_from(old self, leaver, other)
          - position((old self).passed_on_by(leaver), other)
  }

  // Nobody has to pay again because a go-between who had done their part has left.
  claim if has_settled_up(old self, leaver) {
    every other: Person {
      other == leaver or outstanding(self, other) == outstanding(old self, other)
    }
  }

  claim if not (old self).involves(leaver) { has_same_plan(self, old self) }

  if not @involves(leaver) { return @friends.retain(friend => friend.id != leaver) }

  proof what_is_erased(self, leaver)
  passed_on = @passed_on_by(leaver)
  kept = @paid.filter(made => not made.touches(leaver)) + passed_on
  prove every made in kept {
    has_both(@friends, made.from, made.to) and not made.touches(leaver)
  }

  @paid = []
  @debts.retain(debt => not debt.arrow.touches(leaver))
  @debts.append(repayments(kept))
  prove every debt in @debts {
    has_both(@friends, debt.arrow.from, debt.arrow.to) and not debt.arrow.touches(leaver)
  }

  @lines.retain(line => not line.touches(leaver))
  @friends.retain(friend => friend.id != leaver)
}

fn Trip.involves(self, person: Person) -> Bool {
  @debts.any(debt => debt.arrow.touches(person))
    or @lines.any(line => line.touches(person))
    or @paid.any(made => made.touches(person))
}

// The money that went through someone's hands, as payments from whoever gave it to whoever got it.
// It leaves out whatever settled a debt of their own.
pub fn Trip.passed_on_by(self, leaver: Person) -> List<Arrow> {
  claim every made in result {
    has_both(@friends, made.from, made.to) and not made.touches(leaver)
  }

  // Nobody is said to have paid or had more than they did.
  claim every other: Person {
    is_part_of(position(result, other), got_from(self, leaver, other))
  }

  claim if has_settled_up(self, leaver) {
    every other: Person {
      position(result, other) == got_from(self, leaver, other) - owed_by(self, leaver, other)
    }
  }

  beyond =
    everyone().map(other => if other == leaver { 0 } else { @got_beyond_debts(leaver, other) })
  proof dealings_cancel(self, leaver)
  prove if has_settled_up(self, leaver) { beyond.sum() == 0 }
  pair_off(beyond, [])
}

fn Trip.got_beyond_debts(self, leaver: Person, other: Person) -> Int {
  require other != leaver
  claim is_part_of(result, got_from(self, leaver, other))
  claim if is_part_of(owed_by(self, leaver, other), got_from(self, leaver, other)) {
    result == got_from(self, leaver, other) - owed_by(self, leaver, other)
  }

  claim result == 0 or has_both(@friends, other, other)

  owed = @debts.sum(debt => if debt.is_repayment { 0 } else { flow(debt.arrow, leaver, other) })
  repaid = @debts.sum(debt => if debt.is_repayment { flow(debt.arrow, leaver, other) } else { 0 })
  got = @paid.sum(made => flow(made, leaver, other)) - repaid
  prove owed == owed_by(self, leaver, other) and got == got_from(self, leaver, other)
  (got - owed).clamp(min(got, 0), max(got, 0))
}

// What an arrow carries from one person to another, which is negative if it goes the other way.
fn flow(arrow: Arrow, from: Person, to: Person) -> Int {
  if arrow.goes(from, to) { arrow.cents } else if arrow.goes(to, from) { -arrow.cents } else { 0 }
}
