import ../helpers { picnic, picnic_ticked, text_of }
import ./arrow { Arrow }
import ./samples

// The picnic's link, after someone has edited the text inside it.
fn altered(from: Str, to: Str) -> Trip? {
  unpack(codec.base64_url(text_of(picnic()).replace(from, to)))
}

test "a trip comes back from its link, unless that was cut short" {
  trip = samples.build("Été 🏖", :euro, ["Zoë", "李"], [("Zoë", "李", 5, "\"a\" & b?")], [])
  expect unpack(pack(trip)) == trip
  expect unpack(pack(trip).first_bytes(60)) is none
}

test "a link with absurd amounts is refused" {
  trip = samples.build("", :euro, ["A", "B"], [("A", "B", Int.max_value(), "")], [])
  expect unpack(pack(trip)) is none
}

test "a link is refused if a friend has no name, or another's" {
  expect altered("Ben", "Anabel") is not none
  expect altered("Ben", each("Ana", "ANA", " ana ", "", " ")) is none
}

test "a link is refused if it has a line twice" {
  expect altered(`"lines":[`, `"lines":[{"low":0,"high":2},`) is not none
  expect altered(`"lines":[`, `"lines":[{"low":0,"high":3},`) is none
}

test "a link is refused unless its ticks are payments of its plan, once each and in turn" {
  // The plan is that Ana pays Dee $30, and then Dee pays Ben $20 and Cy $15.25.
  in_turn: List<Arrow> = [Arrow(0, 3, 3000), Arrow(3, 2, 1525)]
  expect unpack(codec.base64_url(picnic_ticked(in_turn)))?.paid == in_turn

  wrong: List<List<Arrow>> = [
    [Arrow(0, 3, 2000)],
    [Arrow(0, 1, 3000)],
    [Arrow(3, 2, 1525)],
    [Arrow(0, 3, 3000), Arrow(0, 3, 3000)],
  ]
  for paid in wrong { expect unpack(codec.base64_url(picnic_ticked(paid))) is none }
}
