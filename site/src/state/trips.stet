// The trip that's open.
import ../rules/arrow { Person }
import ../rules/samples

pub var trip = samples.lisbon()

pub live debts = @trip.arrows()
pub live lines = @trip.lines

pub fn name(person: Person) -> Text { @trip.name(person) }

pub fn money(cents: Int) -> Text { @trip.currency.format(cents) }
