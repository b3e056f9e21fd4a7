// What a list of payments has to do, and what follows from that for the people who make them.
import ./arrow { Arrow, Person, gain, position }
import ./lines { Line, can_pay, group_of, is_cut_off, is_in_order }

pub spec fn keeps_promises(debts: [Arrow], lines: [Line], payments: [Arrow]) -> Bool {
  follows_lines(lines, payments)
    and receives_first(payments)
    and has_no_repeats(payments)
    and every person: Person { is_settled(debts, lines, payments, person) }
}

pub spec fn follows_lines(lines: [Line], payments: [Arrow]) -> Bool {
  every payment in payments { can_pay(lines, payment.from, payment.to) }
}

// Nobody pays anything until they've had all that's coming to them.
pub spec fn receives_first(payments: [Arrow]) -> Bool {
  every later in 0..payments.size {
    every earlier in 0..later { payments[earlier].from != payments[later].to }
  }
}

// Nobody pays the same person twice, so a tick can only mean one payment.
pub spec fn has_no_repeats(arrows: [Arrow]) -> Bool {
  arrows.all_distinct(arrow => (arrow.from, arrow.to))
}

// What a person is still owed afterward is part of what they were owed, and part of what their
// group is owed by outsiders. The same goes for what they owe, which is negative.
pub spec fn is_settled(debts: [Arrow], lines: [Line], payments: [Arrow], person: Person) -> Bool {
  left = position(debts, person) - position(payments, person)
  is_part_of(left, position(debts, person))
    and is_part_of(left, group_position(debts, group_of(lines, person)))
}

pub spec fn is_part_of(part: Int, whole: Int) -> Bool { 0 <= part <= whole or whole <= part <= 0 }

pub spec fn group_position(arrows: [Arrow], group: [Person]) -> Int {
  group.sum(person => position(arrows, person))
}

pub spec fn can_all_settle(debts: [Arrow], lines: [Line]) -> Bool {
  every person: Person { group_position(debts, group_of(lines, person)) == 0 }
}

// What the creditors among these people are still owed after the payments.
pub spec fn still_owed(debts: [Arrow], payments: [Arrow], people: [Person]) -> Int {
  people.sum(person => max(position(debts, person) - position(payments, person), 0))
}

// In a group that can settle, the payments give everyone their net position, to the cent.
pub proof fn settles_to_the_cent(debts: [Arrow], lines: [Line], payments: [Arrow], person: Person) {
  require keeps_promises(debts, lines, payments)
  require group_position(debts, group_of(lines, person)) == 0
  claim position(payments, person) == position(debts, person)
}

// Wherever the list is abandoned, nobody is out of pocket by more than they owed.
pub proof fn nobody_fronts_money(
  debts: [Arrow],
  lines: [Line],
  payments: [Arrow],
  made: Int,
  person: Person,
) {
  require keeps_promises(debts, lines, payments) and 0 <= made <= payments.size
  claim position(payments[..made], person) >= min(position(debts, person), 0)
}

// Payments along lines never change what a group is owed as a whole, so no other list of them
// could leave less over.
pub proof fn leftover_is_unavoidable(lines: [Line], payments: [Arrow], group: [Person]) {
  require follows_lines(lines, payments) and is_cut_off(lines, group) and is_in_order(group)
  claim group_position(payments, group) == 0

  if payments.last() is some(last) {
    earlier = payments[..payments.size - 1]
    leftover_is_unavoidable(lines, earlier, group)
    one_more_payment(earlier, last, group)
  }
}

// No group is called stuck if there's any way at all to settle along the lines.
pub proof fn settling_leaves_nobody_stuck(debts: [Arrow], lines: [Line], payments: [Arrow]) {
  require follows_lines(lines, payments)
  require every person: Person { position(payments, person) == position(debts, person) }
  claim can_all_settle(debts, lines)

  prove every person: Person { group_position(debts, group_of(lines, person)) == 0 } by {
    leftover_is_unavoidable(lines, payments, group_of(lines, person))
  }
}

// Whatever anyone owes is owed to someone.
pub proof fn positions_cancel(arrows: [Arrow], people: [Person]) {
  require is_in_order(people) and every person: Person { people.has(person) }
  claim group_position(arrows, people) == 0

  if arrows.last() is some(last) {
    earlier = arrows[..arrows.size - 1]
    positions_cancel(earlier, people)
    one_more_payment(earlier, last, people)
  }
}

pub proof fn remainders_add_up(debts: [Arrow], payments: [Arrow], people: [Person]) {
  claim people.sum(person => position(debts, person) - position(payments, person))
    == group_position(debts, people) - group_position(payments, people)
}

proof fn one_more_payment(earlier: [Arrow], payment: Arrow, group: [Person]) {
  require is_in_order(group)
  claim group_position(earlier + [payment], group)
    == group_position(earlier, group)
      + (if group.has(payment.to) { payment.cents } else { 0 })
      - (if group.has(payment.from) { payment.cents } else { 0 })

  if group.size > 0 { one_more_payment(earlier, payment, group[..group.size - 1]) }
}
