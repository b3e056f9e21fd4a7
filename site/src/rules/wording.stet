// The sentences that describe a plan, or a change to it.
import ./arrow { Arrow, Person, total }
import ./bill { Terms }
import ./leftovers { leftover_arrows }
import ./plan { Plan, StuckGroup }
import ./removal
import ./trip { Entry, NotSquare, Trip }

// Gives "Ana", "Ana and Ben", or "Ana, Ben and Cy".
pub fn names(trip: Trip, people: [Person]) -> Text {
  listed(people.map(person => trip.name(person)))
}

fn listed(take all: List<Text>) -> Text {
  last = all.pop() else return ""
  if all.is_empty() { last } else { "{all.join(", ")} and {last}" }
}

// Gives "4 debts", or "4 debts, 2 bills and 1 repayment".
pub fn counted(entries: [Entry]) -> Text {
  bills = entries.count(entry => entry is :bill(_))
  repayments = entries.count(entry => entry.is_repayment())
  debts = entries.size - bills - repayments

  var kinds = List<Text>()
  if debts > 0 or bills == 0 { kinds.push(debts.with_noun("debt", "debts")) }
  if bills > 0 { kinds.push(bills.with_noun("bill", "bills")) }
  if repayments > 0 { kinds.push(repayments.with_noun("repayment", "repayments")) }
  listed(kinds)
}

// Gives "By parts: Ana and Ben".
pub fn how_shared(trip: Trip, terms: Terms) -> Text {
  sharers = trip.people().filter(person => terms.sharers.any(sharer => sharer.person == person))
  "{terms.way.label}: {names(trip, sharers)}"
}

pub fn stuck(trip: Trip, group: StuckGroup) -> Text {
  verb = stuck_verb(group.members.size == 1, group.cents > 0)
  "{names(trip, group.members)} {verb} {trip.currency.format(group.cents.abs())}."
}

table stuck_verb(is_alone: Bool, is_owed: Bool) -> Str {
  true  | true  => "will still be owed"
  true  | false => "will still owe"
  false | true  => "together will still be owed"
  false | false => "together will still owe"
}

fn still_owing(trip: Trip, debt: Arrow) -> Text {
  amount = trip.currency.format(debt.cents)
  "{trip.name(debt.from)} still owes {trip.name(debt.to)} {amount}, with no way to pay yet."
}

// Where a friend stands, once the ticked payments are counted.
pub fn standing(trip: Trip, person: Person) -> Text {
  due = trip.due(person)
  if due == 0 { return "square" }
  "{if due > 0 { "is owed" } else { "owes" }} {trip.currency.format(due.abs())}"
}

// What the payer has to receive first, if they're a go-between.
pub fn condition(trip: Trip, payments: [Arrow], payment: Arrow) -> Text? {
  incoming = payments.filter(other => other.to == payment.from)
  if incoming.is_empty() { return none }
  senders = names(trip, incoming.map(other => other.from))
  "after getting {trip.currency.format(total(incoming))} from {senders}"
}

// The whole plan, to paste into a group chat.
pub fn message(trip: Trip, plan: Plan) -> Text {
  var rows: List<Text> = [trip.title]
  if not plan.payments.is_empty() { rows.push("Pay in this order:") }
  for at, payment in plan.payments {
    amount = trip.currency.format(payment.cents)
    var row = "{at + 1}. {trip.name(payment.from)} pays {trip.name(payment.to)} {amount}"
    if condition(trip, plan.payments, payment) is some(wait) { row.add(", {wait}") }
    if trip.paid.has(payment) { row.add(" (paid)") }
    rows.push(row)
  }

  for group in plan.stuck { rows.push(stuck(trip, group)) }
  for debt in leftover_arrows(plan.debts, plan.payments) { rows.push(still_owing(trip, debt)) }
  rows.join("\n").trim()
}

// What to say before a friend is removed.
pub fn removal_warning(trip: Trip, preview: removal.Preview) -> Text {
  name = trip.name(preview.leaver)
  var sentences = what_goes(name, preview)
  sentences.push(what_stays(preview.carried_debts))
  if preview.moves_ticks {
    sentences.push("The payments that they've ticked off move to the list of debts.")
  }

  if preview.new_leftover is some(cents) {
    sentences.push("Without {name}, {trip.currency.format(cents)} will have no line to travel on.")
  }

  if preview.bills_shrinking > 0 {
    sentences.push("Check the bills first.")
    sentences.push("Changing or deleting one later won't take back {name}'s share.")
  }

  sentences.join(" ")
}

fn what_goes(name: Str, preview: removal.Preview) -> List<Text> {
  erased = tally([
    (preview.erased_debts, "debt or payment", "debts or payments"),
    (preview.erased_lines, "line", "lines"),
  ])
  bills = tally([
    (preview.bills_going, "bill goes", "bills go"),
    (preview.bills_shrinking, "bill shrinks", "bills shrink"),
  ])

  var sentences = List<Text>()
  if not erased.is_empty() { sentences.push("That erases {name}'s {erased}.") }
  if not bills.is_empty() { sentences.push("{bills}.") }
  sentences
}

fn what_stays(carried_debts: Int) -> Text {
  same = "What each of the others owes or is owed in all stays the same"
  if carried_debts == 0 { return "{same}." }
  "{same}, by way of {carried_debts.with_noun("new debt", "new debts")} between them."
}

// Gives "1 bill goes and 2 bills shrink", and leaves out any count that's 0.
fn tally(counts: [(Int, Str, Str)]) -> Text {
  listed(counts.filter(it => it.0 > 0).map(((count, one, many)) => count.with_noun(one, many)))
}

pub fn removal_refusal(trip: Trip, leaver: Person, refusal: NotSquare) -> Text {
  verb = if refusal.cents > 0 { "is still owed" } else { "still owes" }
  amount = trip.currency.format(refusal.cents.abs())
  "{trip.name(leaver)} {verb} {amount}, and can't be removed. "
    + "They must settle up, or have their debts deleted, first."
}
