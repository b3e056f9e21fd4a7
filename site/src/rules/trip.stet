// Everything that someone enters. The plan and the pictures are all worked out from this.
//
// This file has the trip's claims, and the plain changes to its friends, entries, lines and ticks.
// Each of its parts has the rules for one further subject.
import bytes { Bytes }
import json { Json }
import unicode
import ./arrow { Arrow, Person, everyone, gain, net, position }
import ./bill {
  Bill, Share, Sharer, arrows_to_payer, cost, has_a_cost, owed_by_sharers, owed_comes_to,
  owed_without,
}
import ./leftovers { leftover_arrows }
import ./lines { Line }
import ./money { Cents, Currency, amount_of, most_typed_cents }
import ./plan { Plan, payments_for }
import ./progress

part entry
part leaving
part names
part part_payment
part proofs/trip
part reading
part repayment
part replacing

pub data Friend { key id: Person, name: Text }
pub Friend is Json

pub data NotOnTrip {}
pub data WrongPlan {}

pub type Trip {
  pub title: Text = "",
  pub currency: Currency = :dollar,
  pub readonly friends: List<Friend> = [],
  pub readonly entries: List<Entry> = [],
  pub readonly lines: List<Line> = [],
  // The payments of the present plan that have been ticked off.
  pub readonly paid: List<Arrow> = [],
}
  claim every later in 0..@friends.size {
    every earlier in 0..later { @friends[earlier].id != @friends[later].id }
  }
  claim has_clear_names(@friends)
  // Nothing mentions someone who has left, so a newcomer who gets their number inherits nothing.
  claim every entry in @entries { belongs(entry, @friends) }
  claim every line in @lines { has_both(@friends, line.low, line.high) }
  claim every made in @paid { has_both(@friends, made.from, made.to) }
  claim @lines.all_distinct(line => line)
  claim ticks_fit_the_plan(@entries, @lines, @paid)
  // No change loses a friend or a line on the side.
  claim every pub method except [add_friend, rename, remove_friend] { @friends == old @friends }
  claim every pub method except [set_line, set_all_lines, remove_friend] { @lines == old @lines }
  claim every pub method except [replace_entry, remove_entry, remove_friend] {
    begins_with(@entries, old @entries)
  }
  // Only a debt, a bill, a tick or a part payment changes what anyone owes or is owed.
  claim every pub method except [add_entry, replace_entry, remove_entry, toggle_paid, pay_part] {
    every person: Person {
      still_due(@entries, @paid, person) == still_due(old @entries, old @paid, person)
    }
  }

// Those debts and bills are all still there, in their order and with their notes.
spec fn begins_with(entries: [Entry], kept: [Entry]) -> Bool {
  kept.size <= entries.size and entries[..kept.size] == kept
}

spec fn ticks_fit_the_plan(entries: [Entry], lines: [Line], paid: [Arrow]) -> Bool {
  debts = owed_for(entries)
  if debts.size <= Size.max_items() and payments_for(debts, lines) returns payments {
    progress.ticks_fit(payments, paid)
  }
}

fn has_both(friends: [Friend], a: Person, b: Person) -> Bool {
  friends.any(friend => friend.id == a) and friends.any(friend => friend.id == b)
}

pub fn Trip.new(title: Str = "", currency: Currency = :dollar) -> Trip { Trip { title, currency } }

pub fn Trip.people(self) -> List<Person> { @friends.map(friend => friend.id) }

// The order of a bill's sharers.
pub fn Trip.people_from(self, payer: Person) -> List<Person> {
  @people().sorted_by(person => place_from_payer(@friends, payer, person))
}

pub fn Trip.arrows(self) -> List<Arrow> {
  claim result == owed_for(@entries)
  claim every person: Person { position(result, person) == still_due(@entries, [], person) } by {
    arrows_have_the_effect(@entries, person)
  }

  @entries.flat_map(entry => entry.arrows())
}

// A view may ask for the name of someone who has just been removed, before it's taken away.
pub fn Trip.name(self, person: Person) -> Text {
  @friends.first_where(friend => friend.id == person)?.name else ""
}

pub fn Trip.add_friend(edit self, typed: Str) {
  claim has_same_plan(self, old self) and @entries == old @entries

  id = everyone().first_where(person => @friends.all(friend => friend.id != person))
    else fail NameProblem.no_room
  @friends.push(Friend { id, name: @accept_name(id, typed) })
}

pub fn Trip.rename(edit self, person: Person, typed: Str) {
  claim has_same_plan(self, old self)

  at = @friends.find_where(friend => friend.id == person) else return
  @friends[at].name = @accept_name(person, typed)
}

pub fn Trip.add_entry(edit self, entry: Entry) {
  claim succeeds == belongs(entry, @friends)
  claim if succeeds {
    @entries.last() == entry and every person: Person {
      outstanding(self, person) == outstanding(old self, person) + effect(entry, person)
    }
  }

  claim if owed_on(entry).is_empty() { has_same_plan(self, old self) }
  claim if succeeds and not owed_on(entry).is_empty() {
    @paid.is_empty() and @entries == old @entries + repayments(old @paid) + [entry]
  }

  if not entry.fits(@friends) { fail NotOnTrip {} }
  if not entry.arrows().is_empty() { @record_payments() }
  @entries.push(entry)
}

pub fn Trip.replace_entry(edit self, at: Int, entry: Entry) {
  require 0 <= at < @entries.size
  claim succeeds == belongs(entry, @friends)
  claim if succeeds {
    @entries[at] == entry and every person: Person {
      outstanding(self, person)
        == outstanding(old self, person)
          - effect((old @entries)[at], person)
          + effect(entry, person)
    }
  }

  claim every place, other in old @entries { place == at or @entries.get(place) == other }
  claim if fails or charge_alike(entry, (old @entries)[at]) {
    has_same_plan(self, old self)
  } else {
    @paid.is_empty() and @entries[(old @entries).size..] == repayments(old @paid)
  }

  if not entry.fits(@friends) { fail NotOnTrip {} }
  proof compares_what_is_charged(entry, @entries[at], @friends)
  if not entry.costs_the_same(@entries[at]) { @record_payments() }
  proof same_arrows(@entries, at, entry)
  @entries[at] = entry
}

pub fn Trip.remove_entry(edit self, at: Int) {
  require 0 <= at < @entries.size
  claim @paid.is_empty() and @entries == (old @entries).without(at) + repayments(old @paid)
  claim every person: Person {
    outstanding(self, person) == outstanding(old self, person) - effect((old @entries)[at], person)
  }

  @record_payments()
  _ = @entries.remove(at)
}

pub fn Trip.set_line(edit self, line: Line, is_drawn: Bool) {
  claim if succeeds { @lines.has(line) == is_drawn }
  claim if (old @lines).has(line) == is_drawn { has_same_plan(self, old self) }
  claim every person: Person { outstanding(self, person) == outstanding(old self, person) }
  claim every other: Line {
    other == line or @lines.has(other) == (old @lines).has(other)
  }

  if not has_both(@friends, line.low, line.high) { fail NotOnTrip {} }
  if @lines.has(line) == is_drawn { return }
  @record_payments()
  if is_drawn { @lines.push(line) } else { @lines.retain(other => other != line) }
}

pub fn Trip.possible_lines(self) -> List<Line> {
  claim every line: Line { result.has(line) == has_both(@friends, line.low, line.high) }

  people = @people()
  people.flat_map(a => people.filter(b => a < b).map(b => Line(a, b)))
}

pub fn Trip.set_all_lines(edit self, are_drawn: Bool) {
  claim succeeds and every line: Line {
    @lines.has(line) == (are_drawn and has_both(@friends, line.low, line.high))
  }

  claim every person: Person { outstanding(self, person) == outstanding(old self, person) }

  all = @possible_lines()
  for at, line in all {
    invariant every done in all[..at] { @lines.has(done) == are_drawn }

    @set_line(line, are_drawn)
  }
}

pub fn Trip.toggle_paid(edit self, plan: Plan, payment: Arrow) {
  spec is_own_plan = plan.debts == owed_for(old @entries) and plan.lines == old @lines
  claim succeeds == (is_own_plan and has_both(@friends, payment.from, payment.to))
  claim if is_own_plan and plan.payments.has(payment) { succeeds }
  claim if succeeds and progress.can_toggle(plan.payments, old @paid, payment) {
    @paid == progress.toggled(old @paid, payment)
  } else {
    @paid == old @paid
  }

  claim @entries == old @entries

  if plan.debts != @arrows() or plan.lines != @lines { fail WrongPlan {} }
  if not has_both(@friends, payment.from, payment.to) { fail NotOnTrip {} }
  progress.toggle(plan.payments, edit @paid, payment)
}

// What a person is still owed, which is negative if they owe it.
pub fn Trip.due(self, person: Person) -> Int {
  claim result == outstanding(self, person)

  net(@arrows(), person) - net(@paid, person)
}

// A person's net position, once the ticked payments are counted.
pub spec fn outstanding(trip: Trip, person: Person) -> Int {
  still_due(trip.entries, trip.paid, person)
}

spec fn still_due(entries: [Entry], paid: [Arrow], person: Person) -> Int {
  entries.sum(entry => effect(entry, person)) - position(paid, person)
}

// Both have the same list of payments, with the same ticks. People may be paying from a copy of
// that list, so a change that leaves every arrow and line as it was has to keep it.
spec fn has_same_plan(a: Trip, b: Trip) -> Bool {
  owed_for(a.entries) == owed_for(b.entries) and a.lines == b.lines and a.paid == b.paid
}
