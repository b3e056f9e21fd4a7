// Everything that someone enters. The plan and the pictures are all worked out from this.
import json { Json }
import unicode
import ./arrow { Arrow, Person, everyone, max_people }
import ./lines { Line }
import ./money { Currency }

pub data Friend { key id: Person, name: Text }
pub Friend is Json

pub data Debt { arrow: Arrow, note: Text = "" }
pub Debt is Json

pub table NameProblem | message: Str {
  blank               | "Type a name first."
  taken               | "Someone already has that name. Add an initial to tell them apart."
  no_room             | "There's room for 12 friends at most."
}

pub data NotOnTrip {}

pub type Trip {
  pub title: Text = "",
  pub currency: Currency = :dollar,
  pub readonly friends: List<Friend> = [],
  pub readonly debts: List<Debt> = [],
  pub readonly lines: List<Line> = [],
}
  // allow(slow-guard): Of any 13 friends, two have the same number, so this stops early.
  claim every later in 0..@friends.size {
    every earlier in 0..later { @friends[earlier].id != @friends[later].id }
  }
  // Nothing mentions someone who has left, so a newcomer who gets their number inherits nothing.
  // allow(slow-guard): There are 12 friends at most.
  claim every debt in @debts { has_both(@friends, debt.arrow.from, debt.arrow.to) }
  // allow(slow-guard): There are 12 friends at most.
  claim every line in @lines { has_both(@friends, line.low, line.high) }

pub Trip is Json

fn has_both(friends: [Friend], a: Person, b: Person) -> Bool {
  friends.any(friend => friend.id == a) and friends.any(friend => friend.id == b)
}

pub fn Trip.new(title: Str = "", currency: Currency = :dollar) -> Trip { Trip { title, currency } }

pub fn Trip.people(self) -> List<Person> { @friends.map(friend => friend.id) }

pub fn Trip.arrows(self) -> List<Arrow> { @debts.map(debt => debt.arrow) }

// A view may ask for the name of someone who has just been removed, before it's taken away.
pub fn Trip.name(self, person: Person) -> Text {
  @friends.first_where(friend => friend.id == person)?.name else ""
}

pub fn Trip.is_full(self) -> Bool { @friends.size >= max_people }

pub fn Trip.add_friend(edit self, typed: Str) {
  id = everyone().first_where(person => @friends.all(friend => friend.id != person))
    else fail NameProblem.no_room
  @friends.push(Friend { id, name: @accept_name(id, typed) })
}

pub fn Trip.rename(edit self, person: Person, typed: Str) {
  at = @friends.find_where(friend => friend.id == person) else return
  @friends[at].name = @accept_name(person, typed)
}

// A list of payments would be ambiguous if two people had the same name.
fn Trip.accept_name(self, person: Person, typed: Str) -> Text {
  name = unicode.trim(typed)
  if name.is_empty() { fail NameProblem.blank }
  spelling = unicode.name_key(name)
  if @friends.any(other => other.id != person and unicode.name_key(other.name) == spelling) {
    fail NameProblem.taken
  }

  name
}

// Their debts and lines go with them.
pub fn Trip.remove_friend(edit self, person: Person) {
  @debts.retain(debt => not debt.arrow.touches(person))
  @lines.retain(line => not line.touches(person))
  @friends.retain(friend => friend.id != person)
}

pub fn Trip.add_debt(edit self, debt: Debt) {
  if not has_both(@friends, debt.arrow.from, debt.arrow.to) { fail NotOnTrip {} }
  @debts.push(debt)
}

pub fn Trip.replace_debt(edit self, at: Int, debt: Debt) {
  if not has_both(@friends, debt.arrow.from, debt.arrow.to) { fail NotOnTrip {} }
  @debts[at] = debt
}

pub fn Trip.remove_debt(edit self, at: Int) { _ = @debts.remove(at) }

pub fn Trip.set_line(edit self, line: Line, is_drawn: Bool) {
  claim if succeeds { @lines.has(line) == is_drawn }
  claim every other: Line {
    other == line or @lines.has(other) == (old @lines).has(other)
  }

  if not has_both(@friends, line.low, line.high) { fail NotOnTrip {} }
  if @lines.has(line) == is_drawn { return }
  if is_drawn { @lines.push(line) } else { @lines.retain(other => other != line) }
}

pub fn Trip.possible_lines(self) -> List<Line> {
  people = @people()
  people.flat_map(a => people.filter(b => a < b).map(b => Line(a, b)))
}

pub fn Trip.set_all_lines(edit self, are_drawn: Bool) {
  for line in @possible_lines() { @set_line(line, are_drawn) }
}
