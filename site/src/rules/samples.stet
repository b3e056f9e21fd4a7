// Trips to look at before entering one's own.
import ./arrow { Arrow, Person }
import ./lines { Line }
import ./money { Currency }
import ./trip { Debt, Trip }

// Who owes, whom, how many cents, and what for.
pub type Owing = (Str, Str, Int, Str)

// Everyone can settle, some of them through a go-between.
pub fn lisbon() -> Trip {
  names = ["Ana", "Ben", "Cleo", "Dev", "Elif", "Finn", "Gus", "Hana"]
  debts = [
    ("Ben", "Ana", 6400, "Apartment"),
    ("Dev", "Ana", 6400, "Apartment"),
    ("Finn", "Ana", 4800, "Apartment"),
    ("Ana", "Cleo", 3150, "Fado night"),
    ("Gus", "Cleo", 3150, "Fado night"),
    ("Cleo", "Elif", 4500, "Surf lesson"),
    ("Hana", "Elif", 4500, "Surf lesson"),
    ("Elif", "Ben", 1820, "Airport taxi"),
    ("Ana", "Ben", 1240, "Custard tarts"),
    ("Cleo", "Finn", 2275, "Sardines"),
    ("Finn", "Hana", 1600, "Train to Sintra"),
    ("Dev", "Hana", 1600, "Train to Sintra"),
    ("Elif", "Gus", 2700, "Rental car"),
    ("Ben", "Gus", 2700, "Rental car"),
    ("Gus", "Dev", 2250, "Rooftop drinks"),
    ("Hana", "Cleo", 950, "Sunscreen"),
    ("Elif", "Dev", 1400, "Tile museum"),
    ("Ana", "Elif", 2000, "Cash"),
    ("Finn", "Ben", 680, "Tram 28"),
    ("Dev", "Cleo", 1125, "Gelato"),
  ]
  lines = [
    ("Ana", "Ben"), ("Ana", "Hana"), ("Ana", "Gus"), ("Ben", "Cleo"), ("Cleo", "Elif"),
    ("Dev", "Gus"), ("Elif", "Finn"), ("Finn", "Gus"), ("Gus", "Hana"), ("Cleo", "Hana"),
  ]
  build("A week in Lisbon", :euro, names, debts, lines)
}

// Two households have no way to pay each other.
pub fn ski_cabin() -> Trip {
  names = ["Ines", "Jon", "Kemi", "Lars", "Mei", "Noor"]
  debts = [
    ("Lars", "Ines", 12000, "Cabin"),
    ("Mei", "Ines", 12000, "Cabin"),
    ("Kemi", "Ines", 12000, "Cabin"),
    ("Ines", "Noor", 8500, "Lift pass"),
    ("Jon", "Noor", 8500, "Lift pass"),
    ("Noor", "Lars", 3240, "Fondue"),
    ("Jon", "Lars", 3240, "Fondue"),
    ("Mei", "Jon", 2600, "Gas"),
    ("Kemi", "Mei", 1875, "Firewood"),
    ("Ines", "Jon", 2600, "Gas"),
  ]
  lines = [("Ines", "Jon"), ("Jon", "Kemi"), ("Lars", "Mei"), ("Mei", "Noor")]
  build("The ski cabin", :dollar, names, debts, lines)
}

pub fn build(
  title: Str,
  currency: Currency,
  names: [Str],
  debts: [Owing],
  lines: [(Str, Str)],
) -> Trip {
  var trip = Trip(title, currency)
  {
    for name in names { trip.add_friend(name) }
    for (a, b) in lines { trip.set_line(Line(find(names, a), find(names, b)), true) }
    for (from, to, cents, note) in debts {
      trip.add_entry(:debt(Debt { arrow: Arrow(find(names, from), find(names, to), cents), note }))
    }
  } catch _ {
    panic("a sample isn't a valid trip")
  }

  trip
}

fn find(names: [Str], name: Str) -> Person {
  Person(names.find(name) else panic("a sample mentions a stranger"))
}
