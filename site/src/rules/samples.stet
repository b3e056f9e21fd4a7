// Trips to look at before entering one's own.
import ./arrow { Arrow, Person }
import ./bill { Bill, Note, Sharer, Terms, Way, bill_for }
import ./lines { Line }
import ./money { Cents, Currency }
import ./trip { Debt, Trip }

// Who owes, whom, how many cents, and what for.
pub type Owing = (Str, Str, Int, Str)

// What for, who paid, the total, and how it's shared by whom. The sharers start at the payer.
pub type Receipt = (Str, Str, Cents, Way, List<(Str, Cents)>)

// Everyone can settle, some of them through a go-between.
pub fn lisbon() -> Trip {
  names = ["Ana", "Ben", "Cleo", "Dev", "Elif", "Finn", "Gus", "Hana"]
  debts = [
    ("Elif", "Ben", 1820, "Airport taxi"),
    ("Ana", "Ben", 1240, "Custard tarts"),
    ("Gus", "Dev", 2250, "Rooftop drinks"),
    ("Hana", "Cleo", 950, "Sunscreen"),
    ("Elif", "Dev", 1400, "Tile museum"),
    ("Ana", "Elif", 2000, "Cash"),
    ("Finn", "Ben", 680, "Tram 28"),
    ("Dev", "Cleo", 1125, "Gelato"),
  ]
  bills: List<Receipt> = [
    ("Surf lesson", "Elif", 9000, :evenly, [("Hana", 1), ("Cleo", 1)]),
    ("Train to Sintra", "Hana", 4800, :evenly, [("Hana", 1), ("Dev", 1), ("Finn", 1)]),
    ("Rental car", "Gus", 8100, :evenly, [("Gus", 1), ("Ben", 1), ("Elif", 1)]),
    ("Sardines", "Finn", 4075, :by_amounts, [("Finn", 1800), ("Cleo", 2275)]),
    ("Fado night", "Cleo", 9450, :evenly, [("Cleo", 1), ("Gus", 1), ("Ana", 1)]),
    ("Apartment", "Ana", 24_000, :by_parts, [("Ana", 4), ("Ben", 4), ("Dev", 4), ("Finn", 3)]),
  ]
  lines = [
    ("Ana", "Ben"), ("Ana", "Hana"), ("Ana", "Gus"), ("Ben", "Cleo"), ("Cleo", "Elif"),
    ("Dev", "Gus"), ("Elif", "Finn"), ("Finn", "Gus"), ("Gus", "Hana"), ("Cleo", "Hana"),
  ]
  build("A week in Lisbon", :euro, names, debts, lines, bills)
}

// Two households have no way to pay each other.
pub fn ski_cabin() -> Trip {
  names = ["Ines", "Jon", "Kemi", "Lars", "Mei", "Noor"]
  debts = [
    ("Lars", "Ines", 12000, "Cabin"),
    ("Mei", "Ines", 12000, "Cabin"),
    ("Kemi", "Ines", 12000, "Cabin"),
    ("Ines", "Noor", 8500, "Lift pass"),
    ("Jon", "Noor", 8500, "Lift pass"),
    ("Noor", "Lars", 3240, "Fondue"),
    ("Jon", "Lars", 3240, "Fondue"),
    ("Mei", "Jon", 2600, "Gas"),
    ("Kemi", "Mei", 1875, "Firewood"),
    ("Ines", "Jon", 2600, "Gas"),
  ]
  lines = [("Ines", "Jon"), ("Jon", "Kemi"), ("Lars", "Mei"), ("Mei", "Noor")]
  build("The ski cabin", :dollar, names, debts, lines)
}

pub fn build(
  title: Str,
  currency: Currency,
  names: [Str],
  debts: [Owing],
  lines: [(Str, Str)],
  bills: [Receipt] = [],
) -> Trip {
  var trip = Trip(title, currency)
  {
    for name in names { trip.add_friend(name) }
    for (a, b) in lines { trip.set_line(Line(find(names, a), find(names, b)), true) }
    for (from, to, cents, note) in debts {
      trip.add_entry(:debt(Debt { arrow: Arrow(find(names, from), find(names, to), cents), note }))
    }

    for receipt in bills { trip.add_entry(:bill(bill_of(names, receipt))) }
  } catch _ {
    panic("a sample isn't a valid trip")
  }

  trip
}

fn bill_of(names: [Str], receipt: Receipt) -> Bill {
  (note, payer, total, way, weights) = receipt
  sharers = weights.map(((name, weight)) => Sharer { person: find(names, name), weight })
  bill_for(Terms { note: Note(note), payer: find(names, payer), total, way, sharers })
    else panic("a sample has a bill that the form would refuse")
}

fn find(names: [Str], name: Str) -> Person {
  Person(names.find(name) else panic("a sample mentions a stranger"))
}
