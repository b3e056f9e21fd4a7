// The trips that tests start from, and the texts and links that are made from them.
import json
import ../rules/arrow { Arrow, Person }
import ../rules/bill { Note, Sharer, Terms, Way, bill_for }
import ../rules/samples
import ../rules/trip { Trip }

// Among so few people, generated debts and lines often meet.
pub type OneOfFive = Int where 0 <= it < 5

// Ana is $30 behind and Dee is $5.25 behind. Ben is $20 ahead and Cy is $15.25 ahead. With the
// usual lines, Ana's money has to go through Dee.
pub fn picnic(lines: [(Str, Str)] = [("Ana", "Dee"), ("Ben", "Dee"), ("Cy", "Dee")]) -> Trip {
  debts = [
    ("Ana", "Ben", 4000, "Cheese"),
    ("Ben", "Cy", 2000, "Wine"),
    ("Cy", "Ana", 1000, "Bread"),
    ("Dee", "Cy", 525, ""),
  ]
  samples.build("Picnic", :dollar, ["Ana", "Ben", "Cy", "Dee"], debts, lines)
}

// Ana owes Cleo $50, and Ben owes her $30.
pub fn rome(lines: [(Str, Str)] = [("Ana", "Ben"), ("Ana", "Cleo"), ("Ben", "Cleo")]) -> Trip {
  debts = [("Ana", "Cleo", 5000, "Hotel"), ("Ben", "Cleo", 3000, "")]
  samples.build("Rome", :dollar, ["Ana", "Ben", "Cleo"], debts, lines)
}

// These friends can all pay each other, and owe nothing yet.
pub fn all_joined(names: Str) -> Trip {
  var trip = samples.build("", :dollar, names.words().list(), [], [])
  trip.set_all_lines(true)
  trip
}

// Lisbon's friends, with 20 even bills, five by parts and five by amounts. Each note is the stem
// and two letters.
pub fn busy_week(stem: Str) -> Trip {
  var trip = all_joined("Ana Ben Cleo Dev Elif Finn Gus Hana")
  trip.title = "A week in Lisbon"
  for number in 0..30 {
    payer = Person(number % 8)
    (way, least, spread) = match number {
      0..=19 => (Way.evenly, 1, 1)
      20..=24 => (Way.by_parts, 30, 70)
      else => (Way.by_amounts, 5000, 9000)
    }

    sharers = trip.people_from(payer)
      .map(person => Sharer { person, weight: least + (number + person) * 7919 % spread })
    note = Note("{stem}{Char(u8(97 + number / 10))}{Char(u8(97 + number % 10))}")
    terms = Terms {
      note,
      payer,
      total: 99_999 - number * 1013,
      way,
      is_spread: way == :by_amounts,
      sharers,
    }

    trip.add_entry(:bill(bill_for(terms) else panic("it was refused")))
  }

  trip
}

// As many friends as there can be, who all owe each other and can all pay each other.
pub fn crowd() -> Trip {
  names = "Alexandria Bo Christopher Dee Eleanor Fitzgerald-Montgomery Gil Hyun-woo Io Jo Kai Lu"
  all = names.words().list()
  var debts = List<samples.Owing>(), lines = List<(Str, Str)>()
  for i, from in all {
    for j, to in all {
      if i != j {
        debts.push((from, to, 1 + (i * 7919 + j * j * 104_729) % 90_000, ""))
      }

      if i < j { lines.push((from, to)) }
    }
  }

  samples.build("Reunion", :franc, all, debts, lines)
}

// What's owed on the debts and bills that were entered, without the repayments.
pub fn entered(trip: Trip) -> List<Arrow> {
  trip.entries.filter(entry => not entry.is_repayment()).flat_map(entry => entry.arrows())
}

pub fn text_of(trip: Trip) -> Text { json.encode(trip.written()) }

// The picnic's text, with ticks that were written in by hand.
pub fn picnic_ticked(paid: List<Arrow>) -> Text {
  text_of(picnic()).replace(`"paid":[]`, `"paid":` + json.encode(paid))
}

// The link with the character at this place changed, dropped, added to or swapped with the next.
pub fn slips(link: Str, at: Int, char: Char) -> List<Text> {
  (before, rest) = (link[..at], link[at..])
  var slipped: List<Text> = ["{before}{char}{rest}"]
  if rest.size >= 1 {
    slipped += ["{before}{char}{rest[1..]}", "{before}{rest[1..]}"]
  }

  if rest.size >= 2 { slipped.push("{before}{rest[1..2]}{rest[..1]}{rest[2..]}") }
  slipped
}
