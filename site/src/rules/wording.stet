// The sentences that describe a plan, or a change to it.
import ./arrow { Arrow, Person, total }
import ./bill { Terms }
import ./leftovers { leftover_arrows }
import ./plan { Plan, StuckGroup, settle }
import ./trip { Entry, NotSquare, Trip }

// Gives "Ana", "Ana and Ben", or "Ana, Ben and Cy".
pub fn names(trip: Trip, people: [Person]) -> Text {
  listed(people.map(person => trip.name(person)))
}

fn listed(take all: List<Text>) -> Text {
  last = all.pop() else return ""
  if all.is_empty() { last } else { "{all.join(", ")} and {last}" }
}

// Gives "4 debts", or "4 debts, 2 bills and 1 repayment".
pub fn counted(entries: [Entry]) -> Text {
  bills = entries.count(entry => entry is :bill(_))
  repayments = entries.count(entry => entry.is_repayment())
  debts = entries.size - bills - repayments

  var kinds = List<Text>()
  if debts > 0 or bills == 0 { kinds.push(debts.with_noun("debt", "debts")) }
  if bills > 0 { kinds.push(bills.with_noun("bill", "bills")) }
  if repayments > 0 { kinds.push(repayments.with_noun("repayment", "repayments")) }
  listed(kinds)
}

// Gives "By parts: Ana and Ben".
pub fn how_shared(trip: Trip, terms: Terms) -> Text {
  sharers = trip.people().filter(person => terms.sharers.any(sharer => sharer.person == person))
  "{terms.way.label}: {names(trip, sharers)}"
}

pub fn stuck(trip: Trip, group: StuckGroup) -> Text {
  verb = stuck_verb(group.members.size == 1, group.cents > 0)
  "{names(trip, group.members)} {verb} {trip.currency.format(group.cents.abs())}."
}

table stuck_verb(is_alone: Bool, is_owed: Bool) -> Str {
  true  | true  => "will still be owed"
  true  | false => "will still owe"
  false | true  => "together will still be owed"
  false | false => "together will still owe"
}

fn still_owing(trip: Trip, debt: Arrow) -> Text {
  amount = trip.currency.format(debt.cents)
  "{trip.name(debt.from)} still owes {trip.name(debt.to)} {amount}, with no way to pay yet."
}

// Where a friend stands, once the ticked payments are counted.
pub fn standing(trip: Trip, person: Person) -> Text {
  due = trip.due(person)
  if due == 0 { return "square" }
  "{if due > 0 { "is owed" } else { "owes" }} {trip.currency.format(due.abs())}"
}

// What the payer has to receive first, if they're a go-between.
pub fn condition(trip: Trip, payments: [Arrow], payment: Arrow) -> Text? {
  incoming = payments.filter(other => other.to == payment.from)
  if incoming.is_empty() { return none }
  senders = names(trip, incoming.map(other => other.from))
  "after getting {trip.currency.format(total(incoming))} from {senders}"
}

// The whole plan, to paste into a group chat.
pub fn message(trip: Trip, plan: Plan) -> Text {
  var rows: List<Text> = [trip.title]
  if not plan.payments.is_empty() { rows.push("Pay in this order:") }
  for at, payment in plan.payments {
    amount = trip.currency.format(payment.cents)
    var row = "{at + 1}. {trip.name(payment.from)} pays {trip.name(payment.to)} {amount}"
    if condition(trip, plan.payments, payment) is some(wait) { row.add(", {wait}") }
    if trip.paid.has(payment) { row.add(" (paid)") }
    rows.push(row)
  }

  for group in plan.stuck { rows.push(stuck(trip, group)) }
  for debt in leftover_arrows(plan.debts, plan.payments) { rows.push(still_owing(trip, debt)) }
  rows.join("\n").trim()
}

// What to say before a friend is removed. It's none if no money is involved, and it fails if they
// can't be removed.
pub fn removal_warning(trip: Trip, plan: Plan, leaver: Person) -> Text? {
  var after = copy trip
  after.remove_friend(leaver)
  count = trip.entries.count(entry => entry is not :bill(_) and entry.mentions(leaver))
    + trip.paid.count(made => made.touches(leaver))
  bills = trip.entries.filter(entry => entry is :bill(_) and entry.mentions(leaver))
  if count == 0 and bills.is_empty() { return none }

  name = trip.name(leaver)
  var warning = "", erased = List<Text>()
  if count > 0 {
    erased.push(count.with_noun("debt or payment", "debts or payments"))
  }

  lost_lines = trip.lines.size - after.lines.size
  if lost_lines > 0 { erased.push(lost_lines.with_noun("line", "lines")) }
  if not erased.is_empty() { warning.add("That erases {name}'s {listed(erased)}. ") }
  if not bills.is_empty() { warning.add("{fate_of(bills, leaver)}. ") }
  warning.add("What each of the others owes or is owed in all stays the same")
  added = trip.carried_over(leaver).size
  if added > 0 {
    warning.add(", by way of {added.with_noun("new debt", "new debts")} between them")
  }

  warning.add(".")
  if trip.paid.any(made => not made.touches(leaver)) {
    warning.add(" The payments that they've ticked off move to the list of debts.")
  }

  leftover = settle(after.arrows(), after.lines).leftover_cents()
  if leftover != plan.leftover_cents() {
    warning.add(" Without {name}, {trip.currency.format(leftover)} will have no line to travel on.")
  }

  if bills.any(bill => bill.without(leaver) is not none) {
    warning.add(
      " Check the bills first. Changing or deleting one later won't take back {name}'s share."
    )
  }

  warning
}

// Gives "1 bill goes and 2 bills shrink".
fn fate_of(bills: [Entry], leaver: Person) -> Text {
  going = bills.count(bill => bill.without(leaver) is none)
  shrinking = bills.size - going

  var fates = List<Text>()
  if going > 0 { fates.push(going.with_noun("bill goes", "bills go")) }
  if shrinking > 0 {
    fates.push(shrinking.with_noun("bill shrinks", "bills shrink"))
  }

  listed(fates)
}

pub fn removal_refusal(trip: Trip, leaver: Person, refusal: NotSquare) -> Text {
  verb = if refusal.cents > 0 { "is still owed" } else { "still owes" }
  amount = trip.currency.format(refusal.cents.abs())
  "{trip.name(leaver)} {verb} {amount}, and can't be removed. "
    + "They must settle up, or have their debts deleted, first."
}
