// A bill that one friend paid, and what each of its sharers owes for it.
import ./arrow { Arrow, Person, position }
import ./money { Cents }
import ./shares { are_fair, favor_largest_fractions, share_out, whole_of }

part proofs/bill

pub const max_note_length = 60
const max_parts = 99

pub type Note = Text where it.char_count() <= max_note_length
pub type Parts = Int where 1 <= it <= max_parts, "Enter a whole number from 1 to 99."

pub table Way | label: Str {
  evenly      | "Evenly"
  by_parts    | "By parts"
  by_amounts  | "By amounts"
}

// The weight is 1 on an even bill. Otherwise it's their parts, or their amount in cents.
pub data Sharer { person: Person, weight: Cents }

// A bill as its form was filled in. A tie for an odd cent goes to the earlier sharer.
pub data Terms {
  note: Note,
  payer: Person,
  total: Cents,
  way: Way,
  is_spread: Bool = false,
  sharers: List<Sharer>,
}

pub data Share { person: Person, cents: Cents }

// The form has no way to make terms that are malformed.
pub type BillProblem = malformed | nobody_else | missing(cents: Int) | too_much(cents: Int)

// `shares` leaves out a sharer whose share comes to nothing.
pub type Bill { pub readonly terms: Terms, pub readonly shares: List<Share> }
  claim is_acceptable(@terms)
  // Every cent is charged, once, to someone who shared.
  claim @shares.sum(share => share.cents) == @terms.total
  claim @shares.all_distinct(share => share.person)
  claim every share in @shares {
    any sharer in @terms.sharers { sharer.person == share.person }
  }
  claim keep_their_order(@terms.sharers, @shares)
  claim are_fair(@terms.total, weights_of(@terms), costs(@terms, @shares))
  claim favor_largest_fractions(@terms.total, weights_of(@terms), costs(@terms, @shares))

spec fn is_acceptable(terms: Terms) -> Bool {
  fits_its_way = match terms.way {
    :evenly => not terms.is_spread and every sharer in terms.sharers { sharer.weight == 1 }
    :by_parts => not terms.is_spread and every sharer in terms.sharers { sharer.weight <= 99 }
    :by_amounts => terms.is_spread or whole_of(weights_of(terms)) == terms.total
  }

  fits_its_way
    and terms.sharers.all_distinct(sharer => sharer.person)
    and any sharer in terms.sharers { sharer.person != terms.payer }
}

spec fn keep_their_order(sharers: [Sharer], shares: [Share]) -> Bool {
  every later in 0..shares.size {
    every earlier in 0..later {
      place_of(sharers, shares[earlier]) < place_of(sharers, shares[later])
    }
  }
}

spec fn place_of(sharers: [Sharer], share: Share) -> Int {
  sharers.find_where(sharer => sharer.person == share.person) else sharers.size
}

spec fn weights_of(terms: Terms) -> [Cents] { terms.sharers.map(sharer => sharer.weight) }

spec fn costs(terms: Terms, shares: [Share]) -> [Int] {
  terms.sharers.map(sharer => cost(shares, sharer.person))
}

// A bill's terms, in the order of their fields. Leaving out the names keeps a link short.
pub type WrittenBill = (Note, Person, Cents, Way, Bool, List<Sharer>)

// Only the terms are saved or sent, and they come back in as they do from the form.
pub Bill is StandIn {
  fn stand_in(self) -> WrittenBill {
    Terms { note, payer, total, way, is_spread, sharers } = @terms
    (note, payer, total, way, is_spread, sharers)
  }

  fn from_stand_in(take written: WrittenBill) -> Bill? {
    (note, payer, total, way, is_spread, sharers) = take written
    bill_for(Terms { note, payer, total, way, is_spread, sharers })
  }
}

pub fn bill_for(terms: Terms) -> Bill? {
  claim (result is not none) == is_acceptable(terms)
  claim if result is some(bill) { bill.terms == terms }

  if terms.problem() is not none { return none }
  amounts = share_out(terms.total, terms.sharers.map(sharer => sharer.weight))
  var shares = List<Share>()
  for at, sharer in terms.sharers {
    invariant shares.sum(share => share.cents) == amounts[..at].sum()
    invariant shares.all_distinct(share => share.person)
    invariant every share in shares {
      any done in 0..at { terms.sharers[done].person == share.person }
    }

    invariant every place, other in terms.sharers {
      cost(shares, other.person) == if place < at { amounts[place] } else { 0 }
    }

    if amounts[at] > 0 {
      shares.push(Share { person: sharer.person, cents: amounts[at] })
    }
  }

  prove costs(terms, shares) == amounts
  Bill { terms, shares }
}

pub fn Terms.problem(self) -> BillProblem? {
  claim (result is none) == is_acceptable(self)
  claim if result is some(:missing(cents)) {
    cents > 0 and whole_of(weights_of(self)) + cents == @total
  }

  claim if result is some(:too_much(cents)) {
    cents > 0 and whole_of(weights_of(self)) - cents == @total
  }

  if not @is_well_formed() { return :malformed }
  if @sharers.all(sharer => sharer.person == @payer) { return :nobody_else }
  if @way != :by_amounts or @is_spread { return none }
  difference = @total - @whole()
  if difference > 0 { return :missing(difference) }
  if difference < 0 { :too_much(-difference) } else { none }
}

pub fn Terms.people(self) -> List<Person> { @sharers.map(sharer => sharer.person) }

fn Terms.whole(self) -> Int { @sharers.sum(sharer => sharer.weight) }

fn Terms.is_well_formed(self) -> Bool {
  for at, sharer in @sharers {
    if sharer.weight > max_weight(@way) { return false }
    if @sharers[..at].any(other => other.person == sharer.person) { return false }
  }

  @way == :by_amounts or not @is_spread
}

table max_weight(way: Way) -> Int {
  :evenly     => 1
  :by_parts   => max_parts
  :by_amounts => money.most_typed_cents
}

// What a bill costs someone, whoever paid it.
pub spec fn cost(shares: [Share], person: Person) -> Int {
  shares.sum(share => if share.person == person { share.cents } else { 0 })
}

pub spec fn arrows_to_payer(payer: Person, shares: [Share]) -> [Arrow] {
  shares.flat_map(share => if share.person == payer {
    []
  } else {
    [Arrow(share.person, payer, share.cents)]
  })
}

pub fn Bill.share_of(self, person: Person) -> Int {
  claim result == cost(@shares, person)

  @shares.sum(share => if share.person == person { share.cents } else { 0 })
}

pub fn Bill.mentions(self, person: Person) -> Bool {
  @terms.payer == person or @terms.sharers.any(sharer => sharer.person == person)
}

// What each sharer owes to whoever paid.
pub fn Bill.arrows(self) -> List<Arrow> {
  claim result == arrows_to_payer(@terms.payer, @shares)

  var owed = List<Arrow>()
  for share in @shares {
    if share.person != @terms.payer { owed.push(Arrow(share.person, @terms.payer, share.cents)) }
  }

  owed
}

// What's left of the bill once a friend has been removed, if anything is.
pub fn Bill.without(self, leaver: Person) -> Bill? {
  claim if not @mentions(leaver) { result == self }
  claim if @mentions(leaver) {
    (result is none)
      == (leaver == @terms.payer
        or every share in @shares { share.person == leaver or share.person == @terms.payer })
  }

  claim if @mentions(leaver) and result is some(left) {
    left.terms.way == :by_amounts
      and not left.terms.is_spread
      and left.terms.sharers
        == left.shares.map(share => Sharer { person: share.person, weight: share.cents })
  }

  claim if result is some(left) {
    left.terms.note == @terms.note
      and left.terms.payer == @terms.payer
      and left.terms.total == @terms.total - cost(@shares, leaver)
      and left.shares == @shares.filter(share => share.person != leaver)
      and not left.mentions(leaver)
  }

  if not @mentions(leaver) { return self }
  shares = @shares.filter(share => share.person != leaver)
  if leaver == @terms.payer or shares.all(share => share.person == @terms.payer) { return none }
  proof others_add_up(@shares, leaver)
  terms = Terms {
    note: @terms.note,
    payer: @terms.payer,
    total: @terms.total - @share_of(leaver),
    way: :by_amounts,
    sharers: shares.map(share => Sharer { person: share.person, weight: share.cents }),
  }

  proof amounts_are_fair(terms, shares)

  Bill { terms, shares }
}
