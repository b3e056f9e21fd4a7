// A bill while its form is being filled in, and what still keeps it from being saved.
import ./arrow { Person, everyone }
import ./bill { Bill, Note, Parts, Sharer, Terms, Way, bill_for }
import ./money { Amount, Cents, amount_of }
import ./trip { Trip }

// A figure is none while its field is empty, or has something in it that isn't allowed.
pub data BillDraft {
  payer: Person,
  amount: Amount? = none,
  note: Text = "",
  way: Way = :evenly,
  is_spread: Bool = false,
  chosen: Set<Person>,
  // Each way keeps its own figures, by person, so nothing is lost by trying another.
  parts: List<Parts?> = everyone().map(_ => some(1)),
  amounts: List<Amount?> = everyone().map(_ => none),
}

pub type Status =
  | nobody_else
  | missing(cents: Int)
  | too_much(cents: Int)
  | needs_figures
  | needs_amount
  | ready(Bill)

pub fn BillDraft.blank(trip: Trip) -> BillDraft {
  BillDraft { payer: trip.friends[0].id, chosen: Set.of(trip.people()) }
}

pub fn BillDraft.of(terms: Terms) -> BillDraft {
  Terms { note, payer, total, way, is_spread, sharers } = terms
  var draft = BillDraft {
    payer,
    amount: amount_of(total),
    note,
    way,
    is_spread,
    chosen: Set.of(terms.people()),
  }

  for sharer in sharers {
    if way == :by_parts { draft.parts[sharer.person] = Parts.of(sharer.weight) }
    if way == :by_amounts { draft.amounts[sharer.person] = amount_of(sharer.weight) }
  }

  draft
}

// Amounts that don't add up are pointed out even while some are still blank.
pub fn BillDraft.status(self, trip: Trip) -> Status {
  if @chosen.all(person => person == @payer) { return :nobody_else }
  sharers = @filled_in_sharers(trip)
  terms = @terms(sharers)
  problem = terms?.problem()
  if problem is some(:missing(cents)) { return :missing(cents) }
  if problem is some(:too_much(cents)) { return :too_much(cents) }
  if sharers.size != @chosen.size { return :needs_figures }
  if terms is some(typed) and bill_for(typed) is some(bill) { :ready(bill) } else { :needs_amount }
}

// A field that's blank or wrong isn't counted here, since the browser points it out on Save.
pub fn Status.is_refusal(self) -> Bool { self is :nobody_else | :missing(_) | :too_much(_) }

// An amount that won't be spread is its own share, even before the bill is ready.
pub fn BillDraft.share_of(self, person: Person, status: Status) -> Int? {
  if status is :ready(bill) { return bill.share_of(person) }
  if @way == :by_amounts and not @is_spread { @amounts[person]?.units } else { none }
}

fn BillDraft.filled_in_sharers(self, trip: Trip) -> List<Sharer> {
  trip.people_from(@payer)
    .filter(person => @chosen.has(person))
    .filter_map(person => some(Sharer { person, weight: try @weight(person) }))
}

fn BillDraft.weight(self, person: Person) -> Cents? {
  match @way {
    :evenly => 1
    :by_parts => Cents.of(try @parts[person])
    :by_amounts => Cents.of(try @amounts[person]?.units)
  }
}

fn BillDraft.terms(self, sharers: List<Sharer>) -> Terms? {
  Terms {
    note: try Note.of(@note.trim()),
    payer: @payer,
    total: try @amount?.units,
    way: @way,
    is_spread: @is_spread and @way == :by_amounts,
    sharers,
  }
}
