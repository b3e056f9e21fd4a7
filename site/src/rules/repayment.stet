// Money that has already been handed over, and is kept in the list of debts.
//
// A tick belongs to one plan, so it's written down as a repayment before the plan changes. A part
// payment is a repayment from the start.
part of trip

// `payment` goes from whoever paid to whoever was paid, as a tick does. One that was a tick has no
// note.
pub data Repayment { payment: Arrow, note: Text = "" }

const part_note = "Part of a payment"

fn Repayment.part_of(whole: Arrow, cents: Cents) -> Repayment {
  Repayment { payment: Arrow(whole.from, whole.to, cents), note: part_note }
}

// What its row says about how it came to be there.
pub fn Repayment.origin(self) -> Str {
  if @note.is_empty() { "Ticked off earlier" } else { @note }
}

// Paying someone has the same effect as their owing you that much. So a repayment is added up,
// drawn and saved as an arrow that points back at whoever paid.
fn Repayment.arrow_back(self) -> Arrow { @payment.reversed() }

fn Repayment.of_arrow_back(back: Arrow, note: Text) -> Repayment {
  Repayment { payment: back.reversed(), note }
}

// Changing a debt or a line makes a new plan. What was paid under the old one is first written down
// as repayments, so that nobody is asked to pay twice.
fn Trip.record_payments(edit self) {
  claim @paid.is_empty()
  claim every person: Person { outstanding(self, person) == outstanding(old self, person) }

  @entries.append(repayments(replace(edit @paid, [])))
}

fn repayments(paid: [Arrow]) -> List<Entry> {
  claim every person: Person { still_due(result, [], person) == -position(paid, person) }

  paid.map(payment => Entry.repayment(Repayment { payment }))
}
