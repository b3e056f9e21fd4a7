// A bill that one friend paid, and what each of its sharers owes for it.
import ./arrow { Arrow, Person, max_people }
import ./money { Cents }
import ./shares { share_out }

pub const max_note_length = 60
const max_parts = 99

pub type Note = Text where it.char_count() <= max_note_length
pub type Parts = Int where 1 <= it <= max_parts, "Enter a whole number from 1 to 99."

pub table Way | label: Str {
  evenly      | "Evenly"
  by_parts    | "By parts"
  by_amounts  | "By amounts"
}

// The weight is 1 on an even bill. Otherwise it's their parts, or their amount in cents.
pub data Sharer { person: Person, weight: Cents }

// A bill as its form was filled in. A tie for an odd cent goes to the earlier sharer.
pub data Terms {
  note: Note,
  payer: Person,
  total: Cents,
  way: Way,
  is_spread: Bool = false,
  sharers: List<Sharer>,
}

pub data Share { person: Person, cents: Cents }

// The form has no way to make terms that are malformed.
pub type BillProblem = malformed | nobody_else | missing(cents: Int) | too_much(cents: Int)

// `shares` leaves out a sharer whose share comes to nothing.
pub type Bill { pub readonly terms: Terms, pub readonly shares: List<Share> }

// A bill's terms, in the order of their fields. Leaving out the names keeps a link short.
pub type WrittenBill = (Note, Person, Cents, Way, Bool, List<Sharer>)

// Only the terms are saved or sent, and they come back in as they do from the form.
pub Bill is StandIn {
  fn stand_in(self) -> WrittenBill {
    Terms { note, payer, total, way, is_spread, sharers } = @terms
    (note, payer, total, way, is_spread, sharers)
  }

  fn from_stand_in(take written: WrittenBill) -> Bill? {
    (note, payer, total, way, is_spread, sharers) = take written
    bill_for(Terms { note, payer, total, way, is_spread, sharers })
  }
}

pub fn bill_for(terms: Terms) -> Bill? {
  if terms.problem() is not none { return none }
  amounts = share_out(terms.total, terms.sharers.map(sharer => sharer.weight))
  var shares = List<Share>()
  for at, sharer in terms.sharers {
    if amounts[at] > 0 {
      shares.push(Share { person: sharer.person, cents: amounts[at] })
    }
  }

  Bill { terms, shares }
}

pub fn Terms.problem(self) -> BillProblem? {
  if not @is_well_formed() { return :malformed }
  if @sharers.all(sharer => sharer.person == @payer) { return :nobody_else }
  if @way != :by_amounts or @is_spread { return none }
  difference = @total - @whole()
  if difference > 0 { return :missing(difference) }
  if difference < 0 { :too_much(-difference) } else { none }
}

pub fn Terms.people(self) -> List<Person> { @sharers.map(sharer => sharer.person) }

fn Terms.whole(self) -> Int { @sharers.sum(sharer => sharer.weight) }

fn Terms.is_well_formed(self) -> Bool {
  for at, sharer in @sharers {
    if sharer.weight > max_weight(@way) { return false }
    if @sharers[..at].any(other => other.person == sharer.person) { return false }
  }

  @way == :by_amounts or not @is_spread
}

table max_weight(way: Way) -> Int {
  :evenly     => 1
  :by_parts   => max_parts
  :by_amounts => money.most_typed_cents
}

// What a bill costs someone, whoever paid it.
pub spec fn cost(shares: [Share], person: Person) -> Int {
  shares.sum(share => if share.person == person { share.cents } else { 0 })
}

pub spec fn owed_on(bill: Bill) -> [Arrow] {
  payer = bill.terms.payer
  bill.shares.flat_map(share => if share.person == payer {
    []
  } else {
    [Arrow(share.person, payer, share.cents)]
  })
}

pub fn Bill.share_of(self, person: Person) -> Int {
  @shares.sum(share => if share.person == person { share.cents } else { 0 })
}

pub fn Bill.mentions(self, person: Person) -> Bool {
  @terms.payer == person or @terms.sharers.any(sharer => sharer.person == person)
}

// What each sharer owes to whoever paid.
pub fn Bill.arrows(self) -> List<Arrow> {
  var owed = List<Arrow>()
  for share in @shares {
    if share.person != @terms.payer { owed.push(Arrow(share.person, @terms.payer, share.cents)) }
  }

  owed
}

// What's left of the bill once a friend has been removed, if anything is.
pub fn Bill.without(self, leaver: Person) -> Bill? {
  if not @mentions(leaver) { return self }
  shares = @shares.filter(share => share.person != leaver)
  if leaver == @terms.payer or shares.all(share => share.person == @terms.payer) { return none }
  terms = Terms {
    note: @terms.note,
    payer: @terms.payer,
    total: @terms.total - @share_of(leaver),
    way: :by_amounts,
    sharers: shares.map(share => Sharer { person: share.person, weight: share.cents }),
  }

  Bill { terms, shares }
}
