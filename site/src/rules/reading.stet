// The one way in for a trip that was saved or shared. Its text may have been written by hand, or
// by a version of this page that checked less.
part of trip

// Typing can't come near this total, but text that was made by hand could overflow the search.
const most_cents = 50_000_000_000_000

// A trip as it's written down. Its claims are tested as it's read. They leave out the rules that
// `mend` can restore, so that the saved type doesn't depend on the search.
pub type Written {
  title: Text = "",
  currency: Currency = :dollar,
  friends: List<Friend> = [],
  entries: List<Entry> = [],
  lines: List<Line> = [],
  paid: List<Arrow> = [],
}
  // allow(slow-guard): Of any 13 friends, two have the same number, so this stops early.
  claim every later in 0..@friends.size {
    every earlier in 0..later { @friends[earlier].id != @friends[later].id }
  }
  // allow(slow-guard): There are 12 friends at most.
  claim every entry in @entries { entry.fits(@friends) }
  // allow(slow-guard): There are 12 friends at most.
  claim every line in @lines { has_both(@friends, line.low, line.high) }
  // allow(slow-guard): There are 12 friends at most.
  claim every made in @paid { has_both(@friends, made.from, made.to) }

pub Written is Json, Bytes { entries as "debts" }

pub fn parse(text: Str) -> Written? {
  written = try json.try_decode<Written>(text)
  if written.is_within_limit() { written } else { none }
}

pub fn Written.is_within_limit(self) -> Bool {
  var room: Int = most_cents
  for arrow in @entries.flat_map(entry => entry.arrows()) + @paid {
    if arrow.cents > room { return false }
    room -= arrow.cents
  }

  true
}

pub fn Trip.written(self) -> Written {
  Written {
    title: @title,
    currency: @currency,
    friends: @friends,
    entries: @entries,
    lines: @lines,
    paid: @paid,
  }
}

// A saved trip may be someone's only copy, so one that breaks a rule is mended, and loses no cent.
pub fn mend(written: Written) -> Trip {
  claim every person: Person {
    outstanding(result, person) == still_due(written.entries, written.paid, person)
  }

  claim begins_with(result.entries, written.entries)
  claim every line: Line { result.lines.has(line) == written.lines.has(line) }
  claim result.friends.map(friend => friend.id) == written.friends.map(friend => friend.id)
  claim if needs_no_mending(written) { result.written() == written }

  var trip = Trip(written.title, written.currency)
  for at, friend in written.friends {
    invariant if has_clear_names(written.friends) { trip.friends == written.friends[..at] }
    invariant trip.friends.size == at
    invariant every done in 0..at { trip.friends[done].id == written.friends[done].id }

    trip.friends.push(Friend { id: friend.id, name: trip.unused_name(friend) })
  }

  for at, line in written.lines {
    invariant if written.lines.all_distinct(it => it) { trip.lines == written.lines[..at] }

    if not trip.lines.has(line) { trip.lines.push(line) }
  }

  trip.entries = written.entries
  if written.paid.is_empty() { return trip }  // This saves a search.
  if progress.are_valid(payments_for(trip.arrows(), trip.lines), written.paid) {
    trip.paid = written.paid
  } else {
    trip.entries.append(repayments(written.paid))
  }

  trip
}

spec fn needs_no_mending(written: Written) -> Bool {
  has_clear_names(written.friends)
    and written.lines.all_distinct(line => line)
    and ticks_fit_the_plan(written.entries, written.lines, written.paid)
}

// What the page itself wrote never needs mending.
pub proof fn mending_keeps_a_sound_trip(trip: Trip) {
  claim if mend(trip.written()) returns mended { mended == trip }
}
