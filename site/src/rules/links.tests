import ./samples

test "a trip comes back from its link, unless that was cut short" {
  trip = samples.build("Été 🏖", :euro, ["Zoë", "李"], [("Zoë", "李", 5, "\"a\" & b?")], [])
  expect unpack(pack(trip)) == trip
  expect unpack(pack(trip).first_bytes(60)) is none
}

test "a link with absurd amounts is refused" {
  trip = samples.build("", :euro, ["A", "B"], [("A", "B", Int.max_value(), "")], [])
  expect unpack(pack(trip)) is none
}
