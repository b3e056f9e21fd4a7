// Debts and payments are both arrows, so one sum gives a person's position in either.
import json { Json }

// The search for payments is exact, and takes three times as long for each person that's added.
pub const max_people = 12

// A person keeps their number for as long as they're on the trip.
pub type Person = Int where 0 <= it < max_people

pub fn everyone() -> List<Person> {
  claim result.size == max_people
  claim every person: Person { result[person] == person }

  List.filled_by(max_people, number => Person(number))
}

// Money that one person owes, or pays, to another.
pub data Arrow { from: Person, to: Person, cents: Int } where from != to and cents > 0
pub Arrow is Json

pub fn Arrow.new(from: Person, to: Person, cents: Int) -> Arrow { Arrow { from, to, cents } }

pub fn Arrow.reversed(self) -> Arrow { Arrow(@to, @from, @cents) }

pub fn Arrow.goes(self, from: Person, to: Person) -> Bool { @from == from and @to == to }

pub fn Arrow.touches(self, person: Person) -> Bool { @from == person or @to == person }

// The claims' own definition of a net position, which is kept apart from the code's.
pub spec fn position(arrows: [Arrow], person: Person) -> Int {
  arrows.sum(arrow => gain(arrow, person))
}

pub spec fn gain(arrow: Arrow, person: Person) -> Int {
  if arrow.to == person { arrow.cents } else if arrow.from == person { -arrow.cents } else { 0 }
}

// What comes to a person, less what goes from them.
pub fn net(arrows: [Arrow], person: Person) -> Int {
  claim result == position(arrows, person)

  var cents = 0
  for arrow in arrows {
    if arrow.to == person { cents += arrow.cents }
    if arrow.from == person { cents -= arrow.cents }
  }

  cents
}

pub fn total(arrows: [Arrow]) -> Int { arrows.sum(arrow => arrow.cents) }

// What goes from one person to another, ignoring anything that comes back.
pub fn total_between(arrows: [Arrow], from: Person, to: Person) -> Int {
  total(arrows.filter(arrow => arrow.goes(from, to)))
}

test "a net position counts arrows in both directions" {
  arrows = [Arrow(0, 1, 500), Arrow(1, 0, 120), Arrow(1, 2, 1), Arrow(0, 1, 30)]
  expect everyone()[..4].map(person => net(arrows, person)) == [-410, 409, 1, 0]
  expect total(arrows) == 651
  expect total_between(arrows, 0, 1) == 530
}
