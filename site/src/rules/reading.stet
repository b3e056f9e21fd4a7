// The one way in for a trip that was saved or shared. Its text may have been written by hand, or
// by a version of this page that checked less.
part of trip

// A trip as it's written down, which may break any of a Trip's rules.
pub data Written {
  title: Text = "",
  currency: Currency = :dollar,
  friends: List<Friend> = [],
  debts: List<Debt> = [],
  lines: List<Line> = [],
  paid: List<Arrow> = [],
}

pub Written is Json

pub Trip is StandIn {
  fn stand_in(self) -> Written { @written() }

  fn from_stand_in(take written: Written) -> Trip? { mend(written) }
}

pub fn Trip.written(self) -> Written {
  Written {
    title: @title,
    currency: @currency,
    friends: @friends,
    debts: @debts,
    lines: @lines,
    paid: @paid,
  }
}

// A saved trip may be someone's only copy, so this mends whatever it can without losing a cent.
pub fn mend(written: Written) -> Trip? {
  var trip = Trip(written.title, written.currency)
  for friend in written.friends {
    if trip.friends.any(other => other.id == friend.id) { return none }
    trip.friends.push(Friend { id: friend.id, name: trip.unused_name(friend) })
  }

  for line in written.lines {
    if not has_both(trip.friends, line.low, line.high) { return none }
    if not trip.lines.has(line) { trip.lines.push(line) }
  }

  if written.debts.any(debt => not has_both(trip.friends, debt.arrow.from, debt.arrow.to)) {
    return none
  }

  if written.paid.any(made => not has_both(trip.friends, made.from, made.to)) { return none }
  trip.debts = written.debts
  trip.paid = written.paid
  trip
}

// A second Ana becomes "Ana 2".
fn Trip.unused_name(self, friend: Friend) -> Text {
  var name = copy friend.name, number = 1
  while is_blank(name) or @is_taken(name, friend.id) {
    name = if is_blank(friend.name) { "Friend {number}" } else { "{friend.name} {number + 1}" }
    number += 1
  }

  name
}
