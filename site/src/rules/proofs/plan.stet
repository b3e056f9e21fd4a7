// Why the stuck groups' amounts add up to what people are still owed.
part of plan

spec fn still_owed_to(debts: [Arrow], payments: [Arrow], person: Person) -> Int {
  max(position(debts, person) - position(payments, person), 0)
}

// Picture a table with a row for each stuck group, and a column for each person.
proof fn groups_add_up(debts: [Arrow], lines: [Line], payments: [Arrow], stuck: [StuckGroup]) {
  require promises.keeps_promises(debts, lines, payments)
    and names_stuck_groups(debts, lines, stuck)
  claim stuck.sum(group => max(group.cents, 0)) == promises.still_owed(debts, payments, everyone())

  prove every group in stuck {
    max(group.cents, 0) == everyone().sum(person => cell(debts, payments, group, person))
  } by {
    row_adds_up(debts, lines, payments, group)
  }

  prove every person in everyone() {
    still_owed_to(debts, payments, person)
      == stuck.sum(group => cell(debts, payments, group, person))
  } by {
    column_adds_up(debts, lines, payments, stuck, person)
  }

  sum_by_rows_or_columns(
    stuck,
    everyone(),
    (group, person) => cell(debts, payments, group, person),
    group => max(group.cents, 0),
    person => still_owed_to(debts, payments, person),
  )
}

spec fn cell(debts: [Arrow], payments: [Arrow], group: StuckGroup, person: Person) -> Int {
  if group.members.has(person) { still_owed_to(debts, payments, person) } else { 0 }
}

spec fn is_a_group(lines: [Line], members: [Person]) -> Bool {
  any person: Person { members == group_of(lines, person) }
}

proof fn members_agree(lines: [Line], members: [Person]) {
  require is_a_group(lines, members)
  claim every member in members { group_of(lines, member) == members }
  claim members == everyone().filter(person => members.has(person))

  prove every member in members { group_of(lines, member) == members } by {
    same_people(group_of(lines, member), members)
  }

  same_people(members, everyone().filter(person => members.has(person)))
}

proof fn same_people(a: [Person], b: [Person]) {
  require is_in_order(a) and is_in_order(b)
  require every person: Person { a.has(person) == b.has(person) }
  claim a == b

  if a.size > 0 { prove b.has(a[0]) }
  if b.size > 0 { prove a.has(b[0]) }
  if a.size > 0 { same_people(a[1..], b[1..]) }
}

proof fn row_adds_up(debts: [Arrow], lines: [Line], payments: [Arrow], group: StuckGroup) {
  require promises.keeps_promises(debts, lines, payments) and is_a_group(lines, group.members)
  require group.cents == promises.group_position(debts, group.members)
  claim max(group.cents, 0) == everyone().sum(person => cell(debts, payments, group, person))

  members_agree(lines, group.members)
  promises.leftover_is_unavoidable(lines, payments, group.members)
  one_side_is_left(debts, payments, group.members, group.cents)
  filter_sum(
    everyone(),
    person => group.members.has(person),
    person => still_owed_to(debts, payments, person),
  )
}

proof fn one_side_is_left(debts: [Arrow], payments: [Arrow], people: [Person], whole: Int) {
  require every person in people {
    promises.is_part_of(position(debts, person) - position(payments, person), whole)
  }

  claim people.sum(person => still_owed_to(debts, payments, person))
    == if whole > 0 {
      promises.group_position(debts, people) - promises.group_position(payments, people)
    } else {
      0
    }
}

proof fn column_adds_up(
  debts: [Arrow],
  lines: [Line],
  payments: [Arrow],
  stuck: [StuckGroup],
  person: Person,
) {
  require stuck.all_distinct(group => group.members)
  require every group in stuck { is_a_group(lines, group.members) }
  claim stuck.sum(group => cell(debts, payments, group, person))
    == if stuck.any(group => group.members == group_of(lines, person)) {
      still_owed_to(debts, payments, person)
    } else {
      0
    }

  if stuck.last() is some(last) {
    members_agree(lines, last.members)
    column_adds_up(debts, lines, payments, stuck[..stuck.size - 1], person)
  }
}

proof fn nothing_owed_is_even(debts: [Arrow], lines: [Line], payments: [Arrow]) {
  require promises.follows_lines(lines, payments)
  claim if promises.still_owed(debts, payments, everyone()) == 0 {
    promises.can_all_settle(debts, lines)
  }

  if promises.still_owed(debts, payments, everyone()) == 0 {
    promises.positions_cancel(debts, everyone())
    promises.positions_cancel(payments, everyone())
    promises.remainders_add_up(debts, payments, everyone())
    promises.settling_leaves_nobody_stuck(debts, lines, payments)
  }
}
