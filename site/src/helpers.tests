// Opens small trips, and reads the board back from its SVG, so that tests see what a person would.
import json
import test_tabs { BrowserTab, css, open_tab }
import ./picture/point { Point }
import ./rules/arrow { Arrow, Person }
import ./rules/bill { Note, Sharer, Terms, Way, bill_for }
import ./rules/samples
import ./rules/trip { Trip }

// Ana is $30 behind and Dee is $5.25 behind. Ben is $20 ahead and Cy is $15.25 ahead. With the
// usual lines, Ana's money has to go through Dee.
pub fn picnic(lines: [(Str, Str)] = [("Ana", "Dee"), ("Ben", "Dee"), ("Cy", "Dee")]) -> Trip {
  debts = [
    ("Ana", "Ben", 4000, "Cheese"),
    ("Ben", "Cy", 2000, "Wine"),
    ("Cy", "Ana", 1000, "Bread"),
    ("Dee", "Cy", 525, ""),
  ]
  samples.build("Picnic", :dollar, ["Ana", "Ben", "Cy", "Dee"], debts, lines)
}

// Ana owes Cleo $50, and Ben owes her $30.
pub fn rome(lines: [(Str, Str)] = [("Ana", "Ben"), ("Ana", "Cleo"), ("Ben", "Cleo")]) -> Trip {
  debts = [("Ana", "Cleo", 5000, "Hotel"), ("Ben", "Cleo", 3000, "")]
  samples.build("Rome", :dollar, ["Ana", "Ben", "Cleo"], debts, lines)
}

// These friends can all pay each other, and owe nothing yet.
pub fn all_joined(names: Str) -> Trip {
  var trip = samples.build("", :dollar, names.words().list(), [], [])
  trip.set_all_lines(true)
  trip
}

// Lisbon's friends, with 20 even bills, five by parts and five by amounts. Each note is the stem
// and two letters.
pub fn busy_week(stem: Str) -> Trip {
  var trip = all_joined("Ana Ben Cleo Dev Elif Finn Gus Hana")
  trip.title = "A week in Lisbon"
  for number in 0..30 {
    payer = Person(number % 8)
    (way, least, spread) = match number {
      0..=19 => (Way.evenly, 1, 1)
      20..=24 => (Way.by_parts, 30, 70)
      else => (Way.by_amounts, 5000, 9000)
    }

    sharers = trip.people_from(payer)
      .map(person => Sharer { person, weight: least + (number + person) * 7919 % spread })
    note = Note("{stem}{Char(u8(97 + number / 10))}{Char(u8(97 + number % 10))}")
    terms = Terms {
      note,
      payer,
      total: 99_999 - number * 1013,
      way,
      is_spread: way == :by_amounts,
      sharers,
    }

    trip.add_entry(:bill(bill_for(terms) else panic("it was refused")))
  }

  trip
}

// As many friends as there can be, who all owe each other and can all pay each other.
pub fn crowd() -> Trip {
  names = "Alexandria Bo Christopher Dee Eleanor Fitzgerald-Montgomery Gil Hyun-woo Io Jo Kai Lu"
  all = names.words().list()
  var debts = List<samples.Owing>(), lines = List<(Str, Str)>()
  for i, from in all {
    for j, to in all {
      if i != j {
        debts.push((from, to, 1 + (i * 7919 + j * j * 104_729) % 90_000, ""))
      }

      if i < j { lines.push((from, to)) }
    }
  }

  samples.build("Reunion", :franc, all, debts, lines)
}

// What's owed on the debts and bills that were entered, without the repayments.
pub fn entered(trip: Trip) -> List<Arrow> {
  trip.entries.filter(entry => not entry.is_repayment()).flat_map(entry => entry.arrows())
}

pub fn text_of(trip: Trip) -> Text { json.encode(trip.written()) }

// The picnic's text, with ticks that were written in by hand.
pub fn picnic_ticked(paid: List<Arrow>) -> Text {
  text_of(picnic()).replace(`"paid":[]`, `"paid":` + json.encode(paid))
}

pub fn open_picnic() -> BrowserTab { open_trip(picnic()) }

pub fn open_trip(trip: Trip) -> BrowserTab { open_saved(text_of(trip)) }

pub fn open_saved(text: Str) -> BrowserTab {
  tab = open_tab("/")
  tab.store(:local, "trip", text)
  tab.reload()
  tab
}

// Opens the form for a new bill, and fills in the top of it.
pub fn begin_bill(tab: BrowserTab, payer: Str, total: Str, note: Str = "") {
  for step in ["Debts", "Split a bill"] { tab.click(step) }
  tab.type("Who paid", payer)
  tab.type("Amount", total)
  tab.type("What for", note)
}

// Shares the bill by "parts" or by "amount", with a figure for each friend in turn.
pub fn share_by(tab: BrowserTab, unit: Str, figures: Str) {
  tab.click(if unit == "parts" { "By parts" } else { "By amounts" })
  sharers = tab.texts(css(".sharer .name"))
  for at, figure in figures.words().list() { tab.type("{sharers[at]}'s {unit}", figure) }
}

pub fn shares(tab: BrowserTab) -> Text { tab.texts(css(".sharer .amount")).join(" ") }

pub fn note_part(tab: BrowserTab, amount: Str, button: Str = "Part paid by Ana to Cleo") {
  for step in ["Settle up", button] { tab.click(step) }
  tab.type("Amount handed over", amount)
  tab.click("Save")
  expect tab.count(css("dialog")) == 0
}

// Gives an address that a tab can visit.
pub fn copied_link(tab: BrowserTab) -> Text {
  tab.click("Copy link")
  link = tab.copied() else panic("nothing was copied")
  "/#{link.cut('#').1 else ""}"
}

// The link with the character at this place changed, dropped, added to or swapped with the next.
pub fn slips(link: Str, at: Int, char: Char) -> List<Text> {
  (before, rest) = (link[..at], link[at..])
  var slipped: List<Text> = ["{before}{char}{rest}"]
  if rest.size >= 1 {
    slipped += ["{before}{char}{rest[1..]}", "{before}{rest[1..]}"]
  }

  if rest.size >= 2 { slipped.push("{before}{rest[1..2]}{rest[..1]}{rest[2..]}") }
  slipped
}

pub fn plan_of(tab: BrowserTab) -> List<Text> {
  tab.click("Settle up")
  payments(tab)
}

pub fn names(tab: BrowserTab) -> Text { tab.texts(css(".token b")).join(" ") }

pub fn payments(tab: BrowserTab) -> List<Text> { entries(tab, ".payment") }

// The rows of a list, such as "Ana pays Ben $5.00".
pub fn entries(tab: BrowserTab, row: Str) -> List<Text> {
  (people, amounts) = (tab.texts(css("{row} .what > span")), tab.texts(css("{row} .amount")))
  List.filled_by(people.size, at => "{people[at]} {amounts[at]}")
}

// The bills' rows, such as "Taxi, paid by Ana | Evenly: Ana and Ben | $5.00".
pub fn bills(tab: BrowserTab) -> List<Text> {
  var rows = List<Text>()
  for row in tab.texts(css(".bill .what > *, .bill .amount")).chunks(3) {
    rows.push(row.join(" | "))
  }

  rows
}

// The arrows that have a class, such as "Ana→Ben", in alphabetical order.
pub fn arrows(tab: BrowserTab, look: Str = "") -> List<Text> {
  selector = ".yarn{look}"
  List
    .filled_by(tab.count(css(selector)), at => {
      yarn = "g:nth-child({at + 1} of {selector})"
      "{person_on(tab, "{yarn} .shaft", 1)}→{person_on(tab, "{yarn} .head", 1)}"
    })
    .sorted()
}

// The lines, such as "Ana–Ben", in alphabetical order.
pub fn roads(tab: BrowserTab) -> List<Text> {
  List
    .filled_by(tab.count(css(".road")), at => {
      road = "path:nth-child({at + 1} of .road)"
      "{person_on(tab, road, 1)}–{person_on(tab, road, 12)}"
    })
    .sorted()
}

// Whoever sits nearest to the point that begins at this word of a path.
fn person_on(tab: BrowserTab, path: Str, word: Int) -> Text {
  words = (tab.attribute(css(path), "d") else "").words().list().map(it => it.to_float() else 0.0)
  point = Point { x: words[word], y: words[word + 1] }
  names = tab.texts(css(".token b"))
  distances =
    List.filled_by(names.size, at => (seat(tab, at).distance_to(point).to_int_clamped(0, 9999), at))
  names[distances.sorted()[0].1]
}

pub fn seat(tab: BrowserTab, at: Int) -> Point {
  style = tab.attribute(css(":nth-child({at + 1} of .token)"), "style") else ""
  Point { x: percent(style, "left:") * 8.0, y: percent(style, "top:") * 6.4 }
}

fn percent(style: Str, name: Str) -> F64 {
  (style.cut_text(name).1 else "").cut('%').0.trim().to_float() else panic("no {name} in {style}")
}
