// Who is able to pay whom, and the groups that this makes.
import json { Json }
import ./arrow { Person, everyone, max_people }

// Two people who can pay each other. The lower number is first, so a pair has only one spelling.
pub data Line { low: Person, high: Person } where low < high
pub Line is Json

pub fn Line.new(a: Person, b: Person) -> Line { Line { low: min(a, b), high: max(a, b) } }

pub fn Line.touches(self, person: Person) -> Bool { @low == person or @high == person }

pub fn can_pay(lines: [Line], a: Person, b: Person) -> Bool {
  claim result == any line in lines {
    (line.low, line.high) == (a, b) or (line.low, line.high) == (b, a)
  }

  a != b and lines.has(Line(a, b))
}

// No line leads from any of these people to anyone else.
pub spec fn is_cut_off(lines: [Line], people: [Person]) -> Bool {
  every line in lines { people.has(line.low) == people.has(line.high) }
}

// However the people are put on two sides, parting these two would cut a line.
pub spec fn are_joined(lines: [Line], a: Person, b: Person) -> Bool {
  every side: List<Person> {
    if is_cut_off(lines, side) { side.has(a) == side.has(b) }
  }
}

// Everyone whom this person's money can reach, including themselves.
pub fn group_of(lines: [Line], person: Person) -> List<Person> {
  claim result.has(person) and is_cut_off(lines, result)
  claim every member in result { are_joined(lines, person, member) }
  claim is_in_order(result)

  leaders = find_leaders(lines)
  everyone().filter(other => leaders[other] == leaders[person])
}

// The people are in order of their numbers, so nobody is listed twice.
pub spec fn is_in_order(people: [Person]) -> Bool {
  every later in 0..people.size {
    every earlier in 0..later { people[earlier] < people[later] }
  }
}

// Gives each person a leader, who is the same for everyone in a group.
fn find_leaders(lines: [Line]) -> List<Person> {
  claim result.size == max_people
  claim every line in lines { result[line.low] == result[line.high] }
  claim every person: Person { are_joined(lines, person, result[person]) }

  var leaders = everyone()
  for line in lines {
    (kept, replaced) = (leaders[line.low], leaders[line.high])
    leaders = leaders.map(leader => if leader == replaced { kept } else { leader })
  }

  leaders
}

// Every group, once each. Someone who has no lines is a group of one.
pub fn groups(lines: [Line]) -> List<List<Person>> {
  claim every person: Person { result.has(group_of(lines, person)) }
  claim result.all_distinct(group => group)
  claim every group in result {
    any person: Person { group == group_of(lines, person) }
  }

  var found = List<List<Person>>()
  for person in everyone() {
    group = group_of(lines, person)
    if not found.has(group) { found.push(group) }
  }

  found
}

test "a line works in both directions, and only for its own pair" {
  lines = [Line(3, 1), Line(1, 2)]
  expect can_pay(lines, 1, 3) and can_pay(lines, 3, 1)
  expect not can_pay(lines, 2, 3) and not can_pay(lines, 1, 1)
}

test "a later line joins two groups that have already formed" {
  lines = [Line(0, 4), Line(2, 3), Line(5, 6), Line(3, 4)]
  expect groups(lines)[..4] == [[0, 2, 3, 4], [1], [5, 6], [7]]
}
