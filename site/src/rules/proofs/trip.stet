// The sums behind the claims in trip.stet and leaving.stet.
part of trip

// What stays of the entries when a friend is removed, and what that takes from each position.
proof fn what_is_erased(entries: [Entry], friends: [Friend], leaver: Person) {
  require every entry in entries { belongs(entry, friends) and entry.without(leaver) returns _ }

  spec left = entries.filter_map(entry => entry.without(leaver))
  claim are_between_others(left, friends, leaver)
  claim every person: Person {
    still_due(left, [], person)
      == still_due(entries, [], person)
        - position(owed_for(entries).filter(debt => debt.touches(leaver)), person)
  }

  if entries.last() is some(last) {
    what_is_erased(entries[..entries.size - 1], friends, leaver)
    prove every person: Person {
      loses_its_dealings(last, last.without(leaver), leaver, person)
    } by {
      one_is_erased(last, leaver, person)
    }

    rest_belongs(last, friends, leaver)
  }
}

spec fn loses_its_dealings(entry: Entry, left: Entry?, leaver: Person, person: Person) -> Bool {
  (if left is some(rest) { effect(rest, person) } else { 0 })
    == effect(entry, person) - position(owed_on(entry).filter(debt => debt.touches(leaver)), person)
}

proof fn one_is_erased(entry: Entry, leaver: Person, person: Person) {
  require entry.without(leaver) returns _
  claim loses_its_dealings(entry, entry.without(leaver), leaver, person)

  entry_has_its_effect(entry, person)
  if entry.without(leaver) is some(rest) { entry_has_its_effect(rest, person) }
  if entry is :bill(bill) {
    owed_by_sharers(bill.terms.payer, bill.shares)
    if bill.terms.payer != leaver { owed_without(bill.terms.payer, bill.shares, leaver) }
  }

  prove owed_on(entry).filter(debt => not debt.touches(leaver))
    == if entry.without(leaver) is some(rest) { owed_on(rest) } else { [] }
}

proof fn rest_belongs(entry: Entry, friends: [Friend], leaver: Person) {
  require belongs(entry, friends) and entry.without(leaver) returns _
  claim if entry.without(leaver) is some(rest) {
    belongs(rest, friends) and not rest.mentions(leaver)
  }

  if entry is :bill(bill) and bill.mentions(leaver) and bill.without(leaver) is some(rest) {
    shares_go_round(bill, friends)
    prove are_in_order_from_payer(rest.shares, friends, bill.terms.payer)
  }
}

spec fn are_in_order_from_payer(shares: [Share], friends: [Friend], payer: Person) -> Bool {
  every later, share in shares {
    has_both(friends, share.person, payer) and every earlier in 0..later {
      place_from_payer(friends, payer, shares[earlier].person)
        < place_from_payer(friends, payer, share.person)
    }
  }
}

proof fn shares_go_round(bill: Bill, friends: [Friend]) {
  require belongs(:bill(bill), friends)
  claim are_in_order_from_payer(bill.shares, friends, bill.terms.payer)
}

// Shares have only one order, so comparing their lists compares what each person is charged.
proof fn same_costs_are_the_same_shares(a: [Share], b: [Share], friends: [Friend], payer: Person) {
  require are_in_order_from_payer(a, friends, payer) and are_in_order_from_payer(b, friends, payer)
  require every person: Person { cost(a, person) == cost(b, person) }
  claim a == b

  if a.last() is some(last) { has_a_cost(b, last.person) }

  if b.last() is some(last) {
    has_a_cost(a, last.person)
    has_a_cost(b, last.person)
    (rest_of_a, rest_of_b) = (a[..a.size - 1], b[..b.size - 1])
    same_costs_are_the_same_shares(rest_of_a, rest_of_b, friends, payer)
  }
}

proof fn compares_what_is_charged(entry: Entry, other: Entry, friends: [Friend]) {
  require belongs(entry, friends) and belongs(other, friends)
  claim entry.costs_the_same(other) == charge_alike(entry, other)

  if entry is :bill(a) and other is :bill(b) and charge_alike(entry, other) {
    shares_go_round(a, friends)
    same_costs_are_the_same_shares(a.shares, b.shares, friends, a.terms.payer)
  }
}

proof fn others_still_belong(entry: Entry, friends: [Friend], leaver: Person) {
  require friends.size <= Size.max_items()
    and belongs(entry, friends)
    and not entry.mentions(leaver)
  claim belongs(entry, friends.filter(friend => friend.id != leaver))

  others = friends.filter(friend => friend.id != leaver)
  prove every a: Person {
    every b: Person {
      a == leaver
        or b == leaver
        or (seat_of(others, a) < seat_of(others, b)) == (seat_of(friends, a) < seat_of(friends, b))
    }
  } by {
    others_keep_their_order(friends, leaver, a, b)
  }
}

proof fn others_keep_their_order(friends: [Friend], leaver: Person, a: Person, b: Person) {
  require friends.size <= Size.max_items()

  spec others = friends.filter(friend => friend.id != leaver)
  claim a == leaver
    or b == leaver
    or (seat_of(others, a) < seat_of(others, b)) == (seat_of(friends, a) < seat_of(friends, b))

  if friends.size > 0 {
    others_keep_their_order(friends[..friends.size - 1], leaver, a, b)
  }
}

proof fn same_arrows(entries: [Entry], at: Int, entry: Entry) {
  require 0 <= at < entries.size
  claim if owed_on(entry) == owed_on(entries[at]) {
    owed_for(entries.with_item_at(at, entry)) == owed_for(entries)
  }

  last = entries.size - 1
  if at < last { same_arrows(entries[..last], at, entry) }
}

proof fn entry_has_its_effect(entry: Entry, person: Person) {
  claim position(owed_on(entry), person) == effect(entry, person)

  if entry is :bill(bill) { owed_comes_to(bill.terms.payer, bill.shares, person) }
}

proof fn arrows_have_the_effect(entries: [Entry], person: Person) {
  claim position(owed_for(entries), person) == entries.sum(entry => effect(entry, person))

  if entries.last() is some(last) {
    arrows_have_the_effect(entries[..entries.size - 1], person)
    entry_has_its_effect(last, person)
  }
}

proof fn arrows_join_friends(entries: [Entry], friends: [Friend]) {
  require every entry in entries { belongs(entry, friends) }
  claim every debt in owed_for(entries) { has_both(friends, debt.from, debt.to) }

  if entries.last() is some(last) {
    arrows_join_friends(entries[..entries.size - 1], friends)
    if last is :bill(bill) { owed_by_sharers(bill.terms.payer, bill.shares) }
  }
}
