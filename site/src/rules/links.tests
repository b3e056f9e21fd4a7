import json
import ../helpers/fixtures { busy_week, entered, picnic, picnic_ticked, rome, slips, text_of }
import ./arrow { Arrow }
import ./bill { Way }
import ./money { Cents }
import ./plan { settle }
import ./samples
import ./trip { Friend }

// Opens a link that has this trip in it. Links of all three kinds have to give the same answer.
fn open_link(text: Str) -> Trip? {
  opened = unpack(codec.base64_url(text))
  written = json.decode<Written>(text)
  body = codec.base64_url(bytes.encode(written))
  expect unpack(body) == opened and unpack(seal.sealed(body)) == opened
  opened
}

// The picnic's link, after someone has edited the text inside it.
fn altered(from: Str, to: Str) -> Trip? { open_link(text_of(picnic()).replace(from, to)) }

test "a trip comes back from its link, unless that was cut short" {
  trip = samples.build("Été 🏖", :euro, ["Zoë", "李"], [("Zoë", "李", 5, "\"a\" & b?")], [])
  expect unpack(pack(trip)) == trip
  for size in 0..pack(trip).size { expect unpack(pack(trip).first_bytes(size)) is none }
}

test "no slip of any character, anywhere in a link, gives another trip" {
  set_time_limit(2m)
  trip = rome()
  link = pack(trip)
  for at in 0..=link.size {
    for char in (List.filled_by(128, code => Char(u8(code))) + ['é', '李', '🏖']) {
      for slipped in slips(link, at, char) { expect (unpack(slipped) else trip) == trip }
    }
  }
}

test "nor does a slip in the link of any other trip" (title: Text, cents: Cents, char: Char) {
  set_time_limit(2m)
  trip = samples.build(title, :euro, ["A", "B"], [("A", "B", cents, "")], [])
  link = pack(trip)
  expect unpack(link) == trip
  for at in 0..=link.size {
    for slipped in slips(link, at, char) { expect (unpack(slipped) else trip) == trip }
  }
}

test "a link with absurd amounts is refused" {
  trip = samples.build("", :euro, ["A", "B"], [("A", "B", Int.max_value(), "")], [])
  expect unpack(pack(trip)) is none
}

test "a link is refused if a friend has no name, or another's" {
  expect altered("Ben", "Anabel") is not none
  expect altered("Ben", each("Ana", "ANA", " ana ", "", " ")) is none
}

test "a link is refused if it has a line twice" {
  expect altered(`"lines":[`, `"lines":[{"low":0,"high":2},`) is not none
  expect altered(`"lines":[`, `"lines":[{"low":0,"high":3},`) is none
}

test "a link is refused unless its ticks are payments of its plan, once each and in turn" {
  // The plan is that Ana pays Dee $30, and then Dee pays Ben $20 and Cy $15.25.
  in_turn: List<Arrow> = [Arrow(0, 3, 3000), Arrow(3, 2, 1525)]
  expect open_link(picnic_ticked(in_turn))?.paid == in_turn

  wrong: List<List<Arrow>> = [
    [Arrow(0, 3, 2000)],
    [Arrow(0, 1, 3000)],
    [Arrow(3, 2, 1525)],
    [Arrow(0, 3, 3000), Arrow(0, 3, 3000)],
  ]
  for paid in wrong { expect open_link(picnic_ticked(paid)) is none }
}

test "a link from before bills were kept opens with its ticks, and its bill stays two debts" {
  link = "eyJ0aXRsZSI6IlRlYSIsImN1cnJlbmN5IjoiZXVybyIsImZyaWVuZHMiOlt7ImlkIjoyLCJuYW1lIjoiQ3kifSx7"
    + "ImlkIjowLCJuYW1lIjoiQW5hIn0seyJpZCI6MSwibmFtZSI6IkJlbiJ9XSwiZGVidHMiOlt7ImFycm93Ijp7ImZy"
    + "b20iOjAsInRvIjoyLCJjZW50cyI6MzM0fSwibm90ZSI6IkJ1bnMiLCJpc19yZXBheW1lbnQiOmZhbHNlfSx7ImFy"
    + "cm93Ijp7ImZyb20iOjEsInRvIjoyLCJjZW50cyI6MzMzfSwibm90ZSI6IkJ1bnMiLCJpc19yZXBheW1lbnQiOmZh"
    + "bHNlfV0sImxpbmVzIjpbeyJsb3ciOjAsImhpZ2giOjF9LHsibG93IjoxLCJoaWdoIjoyfV0sInBhaWQiOlt7ImZy"
    + "b20iOjAsInRvIjoxLCJjZW50cyI6MzM0fV19"
  trip = unpack(link) else panic("it was refused")
  expect entered(trip) == [Arrow(0, 2, 334), Arrow(1, 2, 333)] and trip.paid == [Arrow(0, 1, 334)]
  expect settle(trip.arrows(), trip.lines).payments == [Arrow(0, 1, 334), Arrow(1, 2, 667)]
}

test "a link from before part payments opens with its bill, its repayment and its tick" {
  link = "hmwtAVfEWx-i2MdD-UZQaWNuaWOkAt8w2F1DQW5hAENCZW4BQkN5AkNEZWUDwFtOZoRSdKed0qJhxeBGQ2hlZXNl"
    + "g2EKuBVkYwEAGaAPAIRSdKed0qJhxeBEV2luZYNhCrgVZGMCARnQBwCEUnSnndKiYcXgRUJyZWFkg2EKuBVkYwAC"
    + "GegDAIRSdKed0qJhxeBAg2EKuBVkYwIDGQ0CAIRSdKed0qJhxWZFVGVhYWEAGVDDwBkmAKQCF2EZzgAZ1DABGdQw"
    + "AhnUMAMZ1DBA4ACEUnSnndKiYcXgQINhCrgVZGMBAxkEKQGkAtAlIIQAAwEDAgMAAaEDYQq4FWRjAwIZ3yo"
  trip = unpack(link) else panic("it was refused")
  expect trip.entries[4] is :bill(_) and trip.entries[5].is_repayment()
  expect settle(trip.arrows(), trip.lines).payments == [Arrow(2, 3, 10_975), Arrow(3, 0, 34_500)]
  expect trip.paid == [Arrow(2, 3, 10_975)]
}

test "a link from before links were sealed opens with its payments" {
  link = "hmwtAVfEWx-i2MdD-URSb21lowLfMNhdQ0FuYQBDQmVuAURDbGVvAsBbTmKEUnSnndKiYcXgQINhCrgVZGMCABmI"
    + "EwCEUnSnndKiYcXgQINhCrgVZGMCARm4CwCjAtAlIIQAAQACAQJg"
  trip = unpack(link) else panic("it was refused")
  expect trip.friends == rome().friends and trip.title == "Rome"
  expect settle(trip.arrows(), trip.lines).payments == [Arrow(0, 2, 5000), Arrow(1, 2, 3000)]
}

test "a sealed link opens with its tick" {
  link = "163.05edc8ad.hmwtAVfEWx-i2MdD-URSb21lowLfMNhdQ0FuYQBDQmVuAURDbGVvAsBbTmKEUnSnndKiYcXgRUh"
    + "vdGVsg2EKuBVkYwIAGYgTAIRSdKed0qJhxeBAg2EKuBVkYwIBGbgLAKMC0CUghAABAAIBAqEDYQq4FWRjAgAZiBM"
  trip = unpack(link) else panic("it was refused")
  expect trip.entries == rome().entries and trip.paid == [Arrow(0, 2, 5000)]
}

test "a week of 30 bills fits in a chat, with its address and in any alphabet" {
  var trip = busy_week(each("a", "ж", "李").repeat(10))
  agreed = settle(trip.arrows(), trip.lines)
  for payment in agreed.payments { trip.toggle_paid(agreed, payment) }
  expect pack(trip).size <= 4000 - 100 and unpack(pack(trip)) == trip
}

// These write what the page's own types can't hold.
data ForgedSharer { person: Int, weight: Int }

data ForgedBill {
  note: Text = "Taxi",
  payer: Int = 1,
  total: Int = 900,
  way: Way = :evenly,
  is_spread: Bool = false,
  sharers: List<ForgedSharer> = shared([(1, 1), (2, 1), (0, 1)]),
}

data ForgedEntry { bill: (Text, Int, Int, Way, Bool, List<ForgedSharer>)?, arrow: Arrow? }

// Being optional, each entry is written with its own names, as the page's are.
data ForgedTrip { friends: List<Friend>, debts: List<ForgedEntry?> }
ForgedTrip is json.Json, bytes.Bytes

fn shared(weights: [(Int, Int)]) -> List<ForgedSharer> {
  weights.map(((person, weight)) => ForgedSharer { person, weight })
}

fn opens(terms: ForgedBill?, arrow: Arrow? = none) -> Bool {
  bill = terms.map(it => (it.note, it.payer, it.total, it.way, it.is_spread, it.sharers))
  forged = ForgedTrip { friends: picnic().friends, debts: [ForgedEntry { bill, arrow }] }
  opened = unpack(codec.base64_url(bytes.encode(forged)))
  expect unpack(codec.base64_url(json.encode(forged))) == opened
  opened is not none
}

test "a link with a bill that the form would refuse is refused" {
  accepted = [
    ForgedBill { note: "é".repeat(60), total: 1_000_000_000 },
    ForgedBill { way: :by_parts, sharers: shared([(2, 99)]) },
    ForgedBill { way: :by_amounts, total: 3 },
    ForgedBill { way: :by_amounts, is_spread: true },
  ]
  for bill in accepted { expect opens(bill) }

  refused = [
    ForgedBill { note: "a".repeat(61) },
    ForgedBill { total: 0 },
    ForgedBill { total: 1_000_000_001 },
    ForgedBill { payer: 4, sharers: shared([(0, 1)]) },
    ForgedBill { is_spread: true },
    ForgedBill { sharers: [] },
    ForgedBill { sharers: shared([(1, 1)]) },
    ForgedBill { sharers: shared([(4, 1)]) },
    ForgedBill { sharers: shared([(2, 1), (2, 1)]) },
    ForgedBill { sharers: shared([(1, 1), (2, 5)]) },
    // This order would send an odd cent to the wrong friend.
    ForgedBill { sharers: shared([(0, 1), (1, 1), (2, 1)]) },
    ForgedBill { way: :by_parts, sharers: shared([(2, 0)]) },
    ForgedBill { way: :by_parts, sharers: shared([(2, 100)]) },
    ForgedBill { way: :by_amounts, total: 2 },
    ForgedBill { way: :by_amounts, total: 4 },
    ForgedBill { way: :by_amounts, is_spread: true, sharers: shared([(2, Int.max_value())]) },
  ]
  for bill in refused { expect not opens(bill) }
}

test "a link is refused if a row is both a debt and a bill, or neither" {
  expect opens(none, Arrow(0, 1, 5))
  expect not opens(ForgedBill {}, Arrow(0, 1, 5))
  expect not opens(none)
}
