import ../helpers { picnic }
import ./samples

// The picnic's link, after someone has edited the text inside it.
fn altered(from: Str, to: Str) -> Trip? {
  unpack(codec.base64_url(json.encode(picnic()).replace(from, to)))
}

test "a trip comes back from its link, unless that was cut short" {
  trip = samples.build("Été 🏖", :euro, ["Zoë", "李"], [("Zoë", "李", 5, "\"a\" & b?")], [])
  expect unpack(pack(trip)) == trip
  expect unpack(pack(trip).first_bytes(60)) is none
}

test "a link with absurd amounts is refused" {
  trip = samples.build("", :euro, ["A", "B"], [("A", "B", Int.max_value(), "")], [])
  expect unpack(pack(trip)) is none
}

test "a link is refused if a friend has no name, or another's" {
  expect altered("Ben", "Anabel") is not none
  expect altered("Ben", each("Ana", "ANA", " ana ", "", " ")) is none
}

test "a link is refused if it has a line twice" {
  expect altered(`"lines":[`, `"lines":[{"low":0,"high":2},`) is not none
  expect altered(`"lines":[`, `"lines":[{"low":0,"high":3},`) is none
}
