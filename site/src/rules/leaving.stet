// Removing a friend, without changing what the others owe.
part of trip

// The friend is still owed `cents`, which is negative if they owe it.
pub data NotSquare { cents: Int }

// Their debts, bills, shares, payments and lines go with them, and new debts between the others
// take their place.
pub fn Trip.remove_friend(edit self, leaver: Person) {
  claim succeeds == (outstanding(old self, leaver) == 0)
  claim if fails NotSquare { cents } {
    cents == outstanding(old self, leaver) and identical(self, old self)
  }

  claim if succeeds {
    @friends == (old @friends).filter(friend => friend.id != leaver)
      and @lines == (old @lines).filter(line => not line.touches(leaver))
      and begins_with(@entries, (old @entries).filter_map(entry => entry.without(leaver)))
  }

  claim if succeeds {
    every entry in @entries {
      (old @entries).any(before => before.without(leaver) == entry)
        or entry.is_repayment()
        or is_carried_for(entry, (old self).name(leaver))
    }
  }

  claim if not (old self).involves(leaver) { has_same_plan(self, old self) }

  due = @due(leaver)
  if due != 0 { fail NotSquare { cents: due } }
  if not @involves(leaver) {
    prove every entry in @entries {
      belongs(entry, @friends.filter(friend => friend.id != leaver))
    } by {
      others_still_belong(entry, @friends, leaver)
    }

    return @friends.retain(friend => friend.id != leaver)
  }

  kept = @paid.filter(made => not made.touches(leaver))
  repaid = repayments(kept)
  carried = @carried_over(leaver)
  prove are_between_others(repaid, @friends, leaver)
  prove are_between_others(carried, @friends, leaver)

  left = @entries.filter_map(entry => entry.without(leaver))
  proof what_is_erased(@entries, @friends, leaver)

  @paid = []
  @entries = left + repaid + carried
  prove are_between_others(@entries, @friends, leaver)
  prove every entry in @entries {
    belongs(entry, @friends.filter(friend => friend.id != leaver))
  } by {
    others_still_belong(entry, @friends, leaver)
  }

  @lines.retain(line => not line.touches(leaver))
  @friends.retain(friend => friend.id != leaver)
}

pub fn Entry.without(self, leaver: Person) -> Entry? {
  claim if not @mentions(leaver) { result == self }

  match self {
    :debt(debt) => if debt.arrow.touches(leaver) { none } else { self }
    :bill(bill) => :bill(try bill.without(leaver))
    :repayment(repayment) => if repayment.payment.touches(leaver) { none } else { self }
  }
}

// It says who left, and its form can save it again.
spec fn is_carried_for(entry: Entry, name: Str) -> Bool {
  :debt(debt) = entry else return false
  debt.note.contains(name) and amount_of(debt.arrow.cents) is not none
}

spec fn are_between_others(entries: [Entry], friends: [Friend], leaver: Person) -> Bool {
  every entry in entries { belongs(entry, friends) and not entry.mentions(leaver) }
}

fn Trip.involves(self, person: Person) -> Bool {
  @entries.any(entry => entry.mentions(person))
    or @lines.any(line => line.touches(person))
    or @paid.any(made => made.touches(person))
}

// What a square friend's debts and payments come to, as debts between the others.
pub fn Trip.carried_over(self, leaver: Person) -> List<Entry> {
  claim every person: Person {
    still_due(result, [], person) == dealings(self, leaver, person)
  }

  claim if outstanding(self, leaver) == 0 { are_between_others(result, @friends, leaver) }
  claim every debt in result { is_carried_for(debt, @name(leaver)) }

  debts = @arrows().filter(arrow => arrow.touches(leaver))
  paid = @paid.filter(made => made.touches(leaver))
  proof arrows_join_friends(@entries, @friends)
  prove every person: Person {
    has_both(@friends, person, person) or position(debts, person) == position(paid, person)
  }

  prove dealings(self, leaver, leaver) == outstanding(self, leaver)
  note = "Carried over when {@name(leaver)} left"
  as_debts(in_typable_parts(leftover_arrows(debts, paid)), note)
}

fn as_debts(arrows: [Arrow], note: Str) -> List<Entry> {
  claim every person: Person { still_due(result, [], person) == position(arrows, person) }
  claim every entry in result {
    any arrow in arrows { entry == :debt(Debt { arrow, note }) }
  }

  arrows.map(arrow => Entry.debt(Debt { arrow, note }))
}

// The part of a person's net position that comes from the leaver's debts and payments.
pub spec fn dealings(trip: Trip, leaver: Person, person: Person) -> Int {
  position(owed_for(trip.entries).filter(arrow => arrow.touches(leaver)), person)
    - position(trip.paid.filter(made => made.touches(leaver)), person)
}

// A debt's form can only save an amount that may be typed, so a larger one is cut up.
fn in_typable_parts(arrows: [Arrow]) -> List<Arrow> {
  claim every person: Person { position(result, person) == position(arrows, person) }
  claim every piece in result {
    amount_of(piece.cents) is not none and any arrow in arrows { arrow.goes(piece.from, piece.to) }
  }

  var pieces = List<Arrow>()
  for at, arrow in arrows {
    var left = arrow.cents
    while left > 0 {
      invariant left >= 0 and every person: Person {
        position(pieces, person)
            + (if person == arrow.to { left } else if person == arrow.from { -left } else { 0 })
          == position(arrows[..at], person) + gain(arrow, person)
      }

      cents = min(left, most_typed_cents)
      pieces.push(Arrow(arrow.from, arrow.to, cents))
      left -= cents
    }
  }

  pieces
}
