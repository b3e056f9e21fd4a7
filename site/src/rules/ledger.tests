// Plays whole sessions on a trip, and on a plain record of what was owed and what was handed over.
import ../helpers/fixtures { OneOfFive, all_joined, entered }
import ./arrow { Arrow, Person, total }
import ./bill { Sharer, Terms, Way, bill_for }
import ./lines { Line }
import ./links
import ./money { Cents }
import ./plan { settle }
import ./removal
import ./samples
import ./trip { Debt, Entry, NotSquare, Trip }
import ./wording

data Owing { from: OneOfFive, to: OneOfFive, cents: u8 } where from != to

// Someone whose weight is 0 doesn't share. Small numbers make ties, and shares of nothing.
type Weight = Int where 0 <= it <= 3

data Outing { payer: OneOfFive, cents: u8, way: Way, weights: [Weight; 5] }
  where weights.sum(weight => weight) > weights[payer]

type Row = debt(Owing) | bill(Outing)

type Action =
  | add(Row)
  | change(place: u8, to: Row)
  | delete(place: u8)
  | flip_line(Owing)
  | press(place: u8)
  | pay_part(place: u8, pick: u8)
  | pay_all
  | leave_and_return(OneOfFive)

type Session = List<Action> where it.size <= 30

data Ledger { owed: List<Arrow> = [], handed_over: List<Arrow> = [] }

fn Owing.arrow(self) -> Arrow { Arrow(@from, @to, Int(@cents) + 1) }

fn drop_one(edit arrows: List<Arrow>, arrow: Arrow) {
  _ = arrows.remove(arrows.find(arrow) else panic("the ledger doesn't have that"))
}

fn Ledger.forget(edit self, entry: Entry) {
  for arrow in entry.arrows() {
    if entry.is_repayment() {
      drop_one(edit @handed_over, Arrow(arrow.to, arrow.from, arrow.cents))
    } else {
      drop_one(edit @owed, arrow)
    }
  }
}

fn Outing.weight(self, person: Person) -> Int {
  if @way == :evenly { min(@weights[person], 1) } else { @weights[person] }
}

// Each share is rounded down. The odd cents go to the largest lost fractions, and among equal ones
// they go round the friends from the payer.
fn Outing.arrows(self, friends: [Person]) -> List<Arrow> {
  (cents, whole) = (Int(@cents) + 1, friends.sum(person => @weight(person)))
  start = friends.find(@payer) else panic("the payer has left")
  round = friends[start..] + friends[..start]
  var shares = round.map(person => cents * @weight(person) / whole)
  for fraction in reverse 0..whole {
    for at, person in round {
      if cents * @weight(person) % whole == fraction and shares.sum() < cents { shares[at] += 1 }
    }
  }

  var owed = List<Arrow>()
  for at in 1..5 {
    if shares[at] > 0 { owed.push(Arrow(round[at], @payer, shares[at])) }
  }

  owed
}

// Notes what's owed for a row, and gives the entry that its form would save.
fn Ledger.enter(edit self, trip: Trip, row: Row) -> Entry {
  match row {
    :debt(owing) => {
      @owed.push(owing.arrow())
      :debt(Debt { arrow: owing.arrow() })
    }
    :bill(outing) => {
      @owed.append(outing.arrows(trip.people()))
      Outing { payer, cents, way, .. } = outing
      sharers = trip.people_from(payer)
        .filter(person => outing.weight(person) > 0)
        .map(person => Sharer { person, weight: outing.weight(person) })
      is_spread = way == :by_amounts
      terms = Terms { note: "", payer, total: Int(cents) + 1, way, is_spread, sharers }
      :bill(bill_for(terms) else panic("it was refused"))
    }
  }
}

fn Ledger.positions(self) -> List<Int> {
  var positions = List.filled(5, 0)
  for (arrows, sign) in [(@owed, 1), (@handed_over, -1)] {
    for arrow in arrows {
      positions[arrow.from] -= sign * arrow.cents
      positions[arrow.to] += sign * arrow.cents
    }
  }

  positions
}

fn press(edit trip: Trip, edit ledger: Ledger, payment: Arrow) {
  was_paid = trip.paid.has(payment)
  trip.toggle_paid(settle(trip.arrows(), trip.lines), payment)
  if trip.paid.has(payment) and not was_paid { ledger.handed_over.push(payment) }
  if was_paid and not trip.paid.has(payment) { drop_one(edit ledger.handed_over, payment) }
}

// The amount is anything from a cent to a cent too much.
fn pay_part(edit trip: Trip, edit ledger: Ledger, payment: Arrow, pick: u8) {
  agreed = settle(trip.arrows(), trip.lines)
  cents = Cents(1 + pick % (payment.cents + 1))
  is_waiting = agreed.payments.any(other => other.to == payment.from and not trip.paid.has(other))
  if is_waiting or trip.paid.has(payment) or cents > payment.cents {
    expect trip.pay_part(agreed, payment, cents) fails _
    return
  }

  trip.pay_part(agreed, payment, cents)
  ledger.handed_over.push(Arrow(payment.from, payment.to, cents))
  expect if cents == payment.cents { trip.paid.has(payment) } else { trip.paid.is_empty() }
}

// The ledger starts again from the debts that are carried over, once they've matched it.
fn leave_and_return(edit trip: Trip, edit ledger: Ledger, leaver: Person) {
  (before, name) = (ledger.positions(), trip.name(leaver))
  if before[leaver] != 0 {
    expect trip.remove_friend(leaver) fails NotSquare { .. }
    return
  }

  // If the amounts grew, the limit on a trip's total could keep a square friend from leaving.
  amounts = total(trip.arrows() + trip.paid)
  trip.remove_friend(leaver)
  expect total(trip.arrows() + trip.paid) <= amounts

  ledger = Ledger { owed: entered(trip), handed_over: trip.paid }
  for back in trip.entries.filter(it => it.is_repayment()).flat_map(it => it.arrows()) {
    ledger.handed_over.push(Arrow(back.to, back.from, back.cents))
  }

  expect ledger.positions() == before
  trip.add_friend(name)
}

fn act(edit trip: Trip, edit ledger: Ledger, action: Action) {
  payments = settle(trip.arrows(), trip.lines).payments
  match action {
    :add(row) => trip.add_entry(ledger.enter(trip, row))
    :change(place, row) => if not trip.entries.is_empty() {
      at = place % trip.entries.size
      ledger.forget(trip.entries[at])
      trip.replace_entry(at, ledger.enter(trip, row))
    }
    :delete(place) => if not trip.entries.is_empty() {
      at = place % trip.entries.size
      ledger.forget(trip.entries[at])
      trip.remove_entry(at)
    }
    :flip_line(pair) => {
      line = Line(pair.from, pair.to)
      trip.set_line(line, not trip.lines.has(line))
    }
    :press(place) => if not payments.is_empty() {
      press(edit trip, edit ledger, payments[place % payments.size])
    }
    :pay_part(place, pick) => if not payments.is_empty() {
      pay_part(edit trip, edit ledger, payments[place % payments.size], pick)
    }
    :pay_all => {
      for payment in payments {
        if not trip.paid.has(payment) { press(edit trip, edit ledger, payment) }
      }

      expect trip.paid.size == payments.size
    }
    :leave_and_return(leaver) => leave_and_return(edit trip, edit ledger, leaver)
  }
}

test "whatever is changed, every cent that was handed over counts once" (session: Session) {
  set_time_limit(2m)
  chain = [("A", "B"), ("B", "C"), ("C", "D"), ("D", "E")]
  var trip = samples.build("", :euro, ["A", "B", "C", "D", "E"], [], chain), ledger = Ledger {}
  for action in session {
    act(edit trip, edit ledger, action)
    expect Ledger { owed: trip.arrows(), handed_over: trip.paid }.positions() == ledger.positions()
    expect links.unpack(links.pack(trip)) == trip
  }
}

test "a removal warns exactly when a bill stays that isn't the one that was entered" (
  outings: [Outing; 3],
  leaver: OneOfFive,
) {
  var trip = all_joined("A B C D E"), ledger = Ledger {}
  for outing in outings { trip.add_entry(ledger.enter(trip, :bill(outing))) }
  (due, other) = (trip.due(leaver), (leaver + 1) % 5)
  if due > 0 {
    trip.add_entry(:debt(Debt { arrow: Arrow(leaver, other, due) }))
  }

  if due < 0 {
    trip.add_entry(:debt(Debt { arrow: Arrow(other, leaver, -due) }))
  }

  preview = removal.preview(trip, settle(trip.arrows(), trip.lines), leaver)
  question = preview.map(it => wording.removal_warning(trip, it)) else ""
  var after = copy trip
  after.remove_friend(leaver)
  has_shrunk = after.entries.any(entry => entry is :bill(_) and not trip.entries.has(entry))
  expect question.contains("won't take back {trip.name(leaver)}'s share") == has_shrunk
}

test "the friends on a trip that's paid can leave in any order" (picks: [u8; 8]) {
  set_time_limit(2m)
  var trip = samples.lisbon()
  agreed = settle(trip.arrows(), trip.lines)
  for payment in agreed.payments { trip.toggle_paid(agreed, payment) }
  for pick in picks {
    trip.remove_friend(trip.people()[pick % trip.friends.size])
    left = settle(trip.arrows(), trip.lines)
    expect left.payments == [] and left.stuck == []
  }
}
