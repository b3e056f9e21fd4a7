// The sentences that describe a plan, or a change to it.
import ./arrow { Arrow, Person, net, total }
import ./plan { Plan, StuckGroup }
import ./trip { Trip }

// Gives "Ana", "Ana and Ben", or "Ana, Ben and Cy".
pub fn names(trip: Trip, people: [Person]) -> Text {
  var all = people.map(person => trip.name(person))
  last = all.pop() else return ""
  if all.is_empty() { last } else { "{all.join(", ")} and {last}" }
}

pub fn stuck(trip: Trip, group: StuckGroup) -> Text {
  verb = stuck_verb(group.members.size == 1, group.cents > 0)
  "{names(trip, group.members)} {verb} {trip.currency.format(group.cents.abs())}."
}

table stuck_verb(is_alone: Bool, is_owed: Bool) -> Str {
  true  | true  => "will still be owed"
  true  | false => "will still owe"
  false | true  => "together will still be owed"
  false | false => "together will still owe"
}

// What the payer has to receive first, if they're a go-between.
pub fn condition(trip: Trip, payments: [Arrow], payment: Arrow) -> Text? {
  incoming = payments.filter(other => other.to == payment.from)
  if incoming.is_empty() { return none }
  senders = names(trip, incoming.map(other => other.from))
  "after getting {trip.currency.format(total(incoming))} from {senders}"
}

// The whole plan, to paste into a group chat.
pub fn message(trip: Trip, plan: Plan) -> Text {
  var rows: List<Text> = [trip.title, "Pay in this order:"]
  for at, payment in plan.payments {
    amount = trip.currency.format(payment.cents)
    var row = "{at + 1}. {trip.name(payment.from)} pays {trip.name(payment.to)} {amount}"
    if condition(trip, plan.payments, payment) is some(wait) { row.add(", {wait}") }
    if trip.paid.has(payment) { row.add(" (paid)") }
    rows.push(row)
  }

  for group in plan.stuck { rows.push(stuck(trip, group)) }
  rows.join("\n").trim()
}

// What to say before a friend is removed. It's none if no money is involved.
pub fn removal_warning(trip: Trip, leaver: Person) -> Text? {
  count = (trip.arrows() + trip.paid).count(arrow => arrow.touches(leaver))
  if count == 0 { return none }
  var after = copy trip
  after.remove_friend(leaver)
  is_harmless = after.people()
    .all(other => net(after.arrows(), other) == net(trip.arrows(), other) - net(trip.paid, other))

  var warning = "That erases {count.with_noun("debt or payment", "debts or payments")}"
  warning.add(if is_harmless { "." } else { ", which changes what the others owe or are owed." })
  passed_on = total(trip.passed_on_by(leaver))
  if passed_on == 0 { return warning }
  amount = trip.currency.format(passed_on)
  "{warning} The {amount} that {trip.name(leaver)} passed on still counts as paid."
}
