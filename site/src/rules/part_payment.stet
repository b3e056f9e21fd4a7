// Noting that some of a payment was handed over, and whether that changes the other payments.
part of trip

// It isn't one of the payments, has been ticked, or is a go-between's whose money hasn't come.
pub data NotDue {}
pub data MoreThanThePayment {}

pub fn Trip.pay_part(edit self, plan: Plan, payment: Arrow, cents: Cents) {
  spec is_own_plan = plan.debts == owed_for(old @entries) and plan.lines == old @lines
  spec is_next = plan.payments.has(payment)
    and not (old @paid).has(payment)
    and every other in plan.payments { other.to != payment.from or (old @paid).has(other) }
  claim succeeds == (is_own_plan and is_next and cents <= payment.cents)
  claim if fails { identical(self, old self) }

  // It counts once, for the two on its row and for nobody else.
  claim if succeeds {
    every person: Person {
      outstanding(self, person) - outstanding(old self, person)
        == if person == payment.from { cents } else if person == payment.to { -cents } else { 0 }
    }
  }

  claim if succeeds and cents == payment.cents {
    @entries == old @entries and @paid == old @paid + [payment]
  }

  claim if succeeds and cents < payment.cents {
    made = Repayment { payment: Arrow(payment.from, payment.to, cents), note: part_note }
    @paid.is_empty() and @entries == old @entries + repayments(old @paid) + [Entry.repayment(made)]
  }

  // Whoever pays is never out of pocket by more than they owed. Every plan came from a search that
  // returned, so the second condition leaves nothing out.
  claim if succeeds and payments_for(plan.debts, plan.lines) returns _ {
    outstanding(self, payment.from) <= max(still_due(old @entries, [], payment.from), 0)
  } by {
    if succeeds and payments_for(plan.debts, plan.lines) returns _ {
      ticked = old @paid + [payment]
      progress.ticks_front_no_money(plan.debts, plan.lines, plan.payments, ticked, payment.from)
    }
  }

  if plan.debts != @arrows() or plan.lines != @lines { fail WrongPlan {} }
  if @paid.has(payment) or not progress.can_toggle(plan.payments, @paid, payment) { fail NotDue {} }
  if cents > payment.cents { fail MoreThanThePayment {} }
  if cents == payment.cents { return @toggle_paid(plan, payment) }
  @add_entry(:repayment(Repayment.part_of(payment, cents)))
}

// People expect the unticked payments to stay as they were, in any order, with this one reduced.
// `before` and `paid` are the payments and ticks that the part was paid under.
pub fn changes_the_rest(
  before: [Arrow],
  paid: [Arrow],
  payment: Arrow,
  cents: Cents,
  after: [Arrow],
) -> Bool {
  require cents <= payment.cents

  if cents == payment.cents { return false }  // That only ticks its row.
  reduced = Arrow(payment.from, payment.to, payment.cents - cents)
  others = before.filter(other => other != payment and not paid.has(other))
  Set.of(after) != Set.of(others + [reduced])
}
