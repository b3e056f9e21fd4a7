// The page's answer: the payments to make, and the groups that can't settle.
import ./arrow { Arrow, Person, everyone, position }
import ./check
import ./lines { Line, group_of, groups, is_in_order }
import ./promises
import ./search

part proofs/plan

// A group that has no line to anyone else. Outsiders owe it `cents`, which is negative if it owes
// them.
pub data StuckGroup { members: List<Person>, cents: Int }

// Only `settle` can make one of these. It keeps what it was made from, so that a trip can tell its
// own plan without searching again.
pub type Plan {
  pub readonly debts: List<Arrow>,
  pub readonly lines: List<Line>,
  pub readonly payments: List<Arrow>,
  pub readonly stuck: List<StuckGroup>,
}
  claim if payments_for(@debts, @lines) returns found { @payments == found }
  claim promises.keeps_promises(@debts, @lines, @payments)
  claim names_stuck_groups(@debts, @lines, @stuck)

pub fn settle(debts: [Arrow], lines: [Line]) -> Plan {
  claim result.debts == debts and result.lines == lines
  claim promises.keeps_promises(debts, lines, result.payments)
  claim names_stuck_groups(debts, lines, result.stuck)

  Plan { debts, lines, payments: payments_for(debts, lines), stuck: stuck_groups(debts, lines) }
}

pub fn payments_for(debts: [Arrow], lines: [Line]) -> List<Arrow> {
  claim promises.keeps_promises(debts, lines, result)

  payments = in_safe_order(search.best_payments(debts, lines))
  if not check.accepts(debts, lines, payments) { panic("the search's payments break a promise") }
  payments
}

// All the money that has no line to travel on.
pub fn Plan.leftover_cents(self) -> Int {
  claim result == promises.still_owed(@debts, @payments, everyone())
  claim (result == 0) == @stuck.is_empty()

  proof groups_add_up(@debts, @lines, @payments, @stuck)
  proof nothing_owed_is_even(@debts, @lines, @payments)
  @stuck.sum(group => max(group.cents, 0))
}

// Each group that doesn't come out even is listed once with its amount, and nothing else is.
pub spec fn names_stuck_groups(debts: [Arrow], lines: [Line], stuck: [StuckGroup]) -> Bool {
  is_complete = every person: Person {
    members = group_of(lines, person)
    promises.group_position(debts, members) == 0 or any group in stuck { group.members == members }
  }

  is_complete and stuck.all_distinct(group => group.members) and every group in stuck {
    group.cents != 0
      and group.cents == promises.group_position(debts, group.members)
      and any person: Person { group.members == group_of(lines, person) }
  }
}

fn stuck_groups(debts: [Arrow], lines: [Line]) -> List<StuckGroup> {
  claim names_stuck_groups(debts, lines, result)

  groups(lines)
    .map(members => StuckGroup { members, cents: check.group_net(debts, members) })
    .filter(group => group.cents != 0)
}

// Each person makes all their payments in a row, once nobody has anything more to pay them.
fn in_safe_order(payments: [Arrow]) -> List<Arrow> {
  var waiting = payments.sorted_by(payment => (payment.from, payment.to))
  var ordered = List<Arrow>()
  while not waiting.is_empty() {
    payer = waiting.first_where(next => waiting.all(other => other.to != next.from))?.from
      else panic("the payments go round in a circle")
    ordered.append(waiting.filter(payment => payment.from == payer))
    waiting.retain(payment => payment.from != payer)
  }

  ordered
}
