// Amounts are whole cents everywhere but in a field or on the screen.
import json { Json }

pub type TwoPlaces = Decimal(2)

// What someone may type. The limit keeps every total far from overflowing.
pub type Amount = TwoPlaces
  where 0.01 <= it <= 10_000_000.00, "Enter an amount from 0.01 to 10,000,000."

pub const most_typed_cents = 1_000_000_000

// The same range, in cents.
pub type Cents = Int where 1 <= it <= most_typed_cents

pub fn amount_of(cents: Int) -> Amount? { Amount.of(TwoPlaces.units(cents)) }

// A currency only chooses the symbol. Nothing is ever converted.
pub table Currency | label: Str | symbol: Str {
  dollar           | "Dollars"  | "$"
  euro             | "Euros"    | "€"
  pound            | "Pounds"   | "£"
  franc            | "Francs"   | "Fr "
  krona            | "Kronor"   | "kr "
  rupee            | "Rupees"   | "₹"
}

pub Currency is Json

pub fn Currency.format(self, cents: Int) -> Text {
  sign = if cents < 0 { "−" } else { "" }
  "{sign}{@symbol}{(cents.abs() / 100).with_commas()}.{(cents.abs() % 100).zero_pad(2)}"
}

// Leaves off ".00", for a label that has little room.
pub fn Currency.format_short(self, cents: Int) -> Text {
  full = @format(cents)
  full.strip_suffix(".00") else full
}

// A net position, with a plus for someone who's owed.
pub fn Currency.format_position(self, cents: Int) -> Text {
  if cents == 0 { return "even" }
  if cents > 0 { "+{@format_short(cents)}" } else { @format_short(cents) }
}

expect Currency.euro.format(123_405) == "€1,234.05"
expect Currency.dollar.format(-7) == "−$0.07"
expect Currency.pound.format_short(10_000) == "£100"
expect Currency.pound.format_short(1250) == "£12.50"
