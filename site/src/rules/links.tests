import json
import ../helpers { entered, picnic, picnic_ticked, text_of }
import ./arrow { Arrow }
import ./plan { settle }
import ./samples

// Opens a link that has this trip in it. Links of both kinds have to give the same answer.
fn open_link(text: Str) -> Trip? {
  opened = unpack(codec.base64_url(text))
  written = json.decode<Written>(text)
  expect unpack(codec.base64_url(bytes.encode(written))) == opened
  opened
}

// The picnic's link, after someone has edited the text inside it.
fn altered(from: Str, to: Str) -> Trip? { open_link(text_of(picnic()).replace(from, to)) }

test "a trip comes back from its link, unless that was cut short" {
  trip = samples.build("Été 🏖", :euro, ["Zoë", "李"], [("Zoë", "李", 5, "\"a\" & b?")], [])
  expect unpack(pack(trip)) == trip
  for size in 0..pack(trip).size { expect unpack(pack(trip).first_bytes(size)) is none }
}

test "a link with absurd amounts is refused" {
  trip = samples.build("", :euro, ["A", "B"], [("A", "B", Int.max_value(), "")], [])
  expect unpack(pack(trip)) is none
}

test "a link is refused if a friend has no name, or another's" {
  expect altered("Ben", "Anabel") is not none
  expect altered("Ben", each("Ana", "ANA", " ana ", "", " ")) is none
}

test "a link is refused if it has a line twice" {
  expect altered(`"lines":[`, `"lines":[{"low":0,"high":2},`) is not none
  expect altered(`"lines":[`, `"lines":[{"low":0,"high":3},`) is none
}

test "a link is refused unless its ticks are payments of its plan, once each and in turn" {
  // The plan is that Ana pays Dee $30, and then Dee pays Ben $20 and Cy $15.25.
  in_turn: List<Arrow> = [Arrow(0, 3, 3000), Arrow(3, 2, 1525)]
  expect open_link(picnic_ticked(in_turn))?.paid == in_turn

  wrong: List<List<Arrow>> = [
    [Arrow(0, 3, 2000)],
    [Arrow(0, 1, 3000)],
    [Arrow(3, 2, 1525)],
    [Arrow(0, 3, 3000), Arrow(0, 3, 3000)],
  ]
  for paid in wrong { expect open_link(picnic_ticked(paid)) is none }
}

test "a link from before bills were kept opens with its ticks, and its bill stays two debts" {
  link = "eyJ0aXRsZSI6IlRlYSIsImN1cnJlbmN5IjoiZXVybyIsImZyaWVuZHMiOlt7ImlkIjoyLCJuYW1lIjoiQ3kifSx7"
    + "ImlkIjowLCJuYW1lIjoiQW5hIn0seyJpZCI6MSwibmFtZSI6IkJlbiJ9XSwiZGVidHMiOlt7ImFycm93Ijp7ImZy"
    + "b20iOjAsInRvIjoyLCJjZW50cyI6MzM0fSwibm90ZSI6IkJ1bnMiLCJpc19yZXBheW1lbnQiOmZhbHNlfSx7ImFy"
    + "cm93Ijp7ImZyb20iOjEsInRvIjoyLCJjZW50cyI6MzMzfSwibm90ZSI6IkJ1bnMiLCJpc19yZXBheW1lbnQiOmZh"
    + "bHNlfV0sImxpbmVzIjpbeyJsb3ciOjAsImhpZ2giOjF9LHsibG93IjoxLCJoaWdoIjoyfV0sInBhaWQiOlt7ImZy"
    + "b20iOjAsInRvIjoxLCJjZW50cyI6MzM0fV19"
  trip = unpack(link) else panic("it was refused")
  expect entered(trip) == [Arrow(0, 2, 334), Arrow(1, 2, 333)] and trip.paid == [Arrow(0, 1, 334)]
  expect settle(trip.arrows(), trip.lines).payments == [Arrow(0, 1, 334), Arrow(1, 2, 667)]
}
