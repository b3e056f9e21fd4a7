// A row in the list of debts.
part of trip

pub type Entry = debt(Debt) | bill(Bill) | repayment(Repayment)

// The arrow goes from whoever owes to whoever is owed.
pub data Debt { arrow: Arrow, note: Text = "" }

// Debts and repayments are written as they were before there were bills. A bill has no arrow, so a
// page from that time refuses the trip, and doesn't open it with money missing.
pub data WrittenEntry {
  arrow: Arrow? = none,
  note: Text = "",
  is_repayment: Bool = false,
  bill: Bill? = none,
}

pub Entry is StandIn {
  fn stand_in(self) -> WrittenEntry {
    match self {
      :debt(debt) => WrittenEntry { arrow: debt.arrow, note: debt.note }
      :bill(bill) => WrittenEntry { bill }
      :repayment(repayment) => WrittenEntry {
        arrow: repayment.arrow_back(),
        note: repayment.note,
        is_repayment: true,
      }
    }
  }

  fn from_stand_in(take written: WrittenEntry) -> Entry? {
    match written {
      WrittenEntry { arrow: some(arrow), note, is_repayment: false, bill: none } =>
        :debt(Debt { arrow, note })
      WrittenEntry { arrow: some(arrow), note, is_repayment: true, bill: none } =>
        :repayment(Repayment.of_arrow_back(arrow, note))
      WrittenEntry { arrow: none, note: "", is_repayment: false, bill: some(bill) } => :bill(bill)
      else => none
    }
  }
}

pub fn Entry.arrows(self) -> List<Arrow> {
  claim result == owed_on(self)

  match self {
    :debt(debt) => [debt.arrow]
    :bill(bill) => bill.arrows()
    :repayment(repayment) => [repayment.arrow_back()]
  }
}

// The amount on its row, which for a bill includes the payer's own share.
pub fn Entry.cents(self) -> Int {
  match self {
    :debt(debt) => debt.arrow.cents
    :bill(bill) => bill.terms.total
    :repayment(repayment) => repayment.payment.cents
  }
}

pub fn Entry.is_repayment(self) -> Bool { self is :repayment(_) }

pub fn Entry.mentions(self, person: Person) -> Bool {
  match self {
    :debt(debt) => debt.arrow.touches(person)
    :bill(bill) => bill.mentions(person)
    :repayment(repayment) => repayment.payment.touches(person)
  }
}

// They differ at most in a note, or in how the same shares were arrived at.
spec fn charge_alike(entry: Entry, other: Entry) -> Bool {
  match (entry, other) {
    (:bill(a), :bill(b)) => a.terms.payer == b.terms.payer
      and every person: Person { cost(a.shares, person) == cost(b.shares, person) }
    (:bill(_), _) | (_, :bill(_)) => false
    else => owed_on(entry) == owed_on(other)
  }
}

// One can replace the other without a new plan.
fn Entry.costs_the_same(self, other: Entry) -> Bool {
  match (self, other) {
    (:bill(a), :bill(b)) => a.terms.payer == b.terms.payer and a.shares == b.shares
    (:bill(_), _) | (_, :bill(_)) => false
    else => @arrows() == other.arrows()
  }
}

// It mentions no stranger, and a bill lists its sharers in the order that ties have to go.
spec fn belongs(entry: Entry, friends: [Friend]) -> Bool {
  match entry {
    :debt(debt) => has_both(friends, debt.arrow.from, debt.arrow.to)
    :bill(bill) => go_round(friends, bill.terms.payer, bill.terms.sharers)
    :repayment(repayment) => has_both(friends, repayment.payment.from, repayment.payment.to)
  }
}

spec fn go_round(friends: [Friend], payer: Person, sharers: [Sharer]) -> Bool {
  every later, sharer in sharers {
    has_both(friends, sharer.person, payer) and every earlier in 0..later {
      place_from_payer(friends, payer, sharers[earlier].person)
        <= place_from_payer(friends, payer, sharer.person)
    }
  }
}

fn Entry.fits(self, friends: [Friend]) -> Bool {
  claim result == belongs(self, friends)

  match self {
    :debt(debt) => has_both(friends, debt.arrow.from, debt.arrow.to)
    :bill(bill) => {
      (payer, sharers) = (bill.terms.payer, bill.terms.sharers)
      for at, sharer in sharers {
        if not has_both(friends, sharer.person, payer) { return false }
        if at > 0
            and place_from_payer(friends, payer, sharers[at - 1].person)
              > place_from_payer(friends, payer, sharer.person) {
          return false
        }
      }

      true
    }
    :repayment(repayment) => has_both(friends, repayment.payment.from, repayment.payment.to)
  }
}

// Puts the friends in order, starting at the payer and wrapping round. Their numbers won't do,
// since a newcomer may get the number of someone who left.
fn place_from_payer(friends: [Friend], payer: Person, person: Person) -> Int {
  seat = seat_of(friends, person)
  if seat < seat_of(friends, payer) { seat + friends.size } else { seat }
}

fn seat_of(friends: [Friend], person: Person) -> Size {
  friends.find_where(friend => friend.id == person) else friends.size
}

// The claims' own list of who owes whom.
spec fn owed_for(entries: [Entry]) -> [Arrow] { entries.flat_map(owed_on) }

spec fn owed_on(entry: Entry) -> [Arrow] {
  match entry {
    :debt(debt) => [debt.arrow]
    :bill(bill) => arrows_to_payer(bill.terms.payer, bill.shares)
    :repayment(Repayment { payment, .. }) => [Arrow(payment.to, payment.from, payment.cents)]
  }
}

// How an entry should change someone's net position.
spec fn effect(entry: Entry, person: Person) -> Int {
  match entry {
    :debt(debt) => gain(debt.arrow, person)
    :bill(bill) =>
      (if person == bill.terms.payer { bill.terms.total } else { 0 }) - cost(bill.shares, person)
    :repayment(repayment) => -gain(repayment.payment, person)
  }
}
