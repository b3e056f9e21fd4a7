import ./arrow { net }

fn three_friends() -> Trip {
  var trip = Trip()
  for name in ["Ana", "Ben", "Cy"] { trip.add_friend(name) }
  trip
}

test "a name is trimmed, and can't be blank or someone else's" {
  var trip = three_friends()
  expect trip.add_friend("  ") fails NameProblem.blank
  expect trip.add_friend(" ANA ") fails NameProblem.taken
  expect trip.rename(1, "cy") fails NameProblem.taken
  trip.rename(1, " BEN ")
  expect trip.friends.map(friend => friend.name) == ["Ana", "BEN", "Cy"]
}

test "a thirteenth friend is refused" {
  var trip = Trip()
  for number in 1..=12 { trip.add_friend("Friend {number}") }
  expect trip.friends.size == 12
  expect trip.add_friend("One more") fails NameProblem.no_room
}

test "a newcomer inherits nothing from someone who left" {
  var trip = three_friends()
  trip.set_all_lines(true)
  for arrow in [Arrow(0, 1, 5), Arrow(1, 2, 6), Arrow(2, 0, 7)] { trip.add_debt(Debt { arrow }) }
  trip.remove_friend(1)
  trip.add_friend("Dee")
  expect trip.people() == [0, 2, 1]
  expect trip.arrows() == [Arrow(2, 0, 7)] and trip.lines == [Line(0, 2)]
}

test "saved text that mentions a stranger isn't read" {
  var trip = three_friends()
  trip.add_debt(Debt { arrow: Arrow(0, 2, 5) })
  text = json.encode(trip)
  expect json.try_decode<Trip>(text) == trip
  expect json.try_decode<Trip>(text.replace(`"to":2`, `"to":3`)) is none
}

test "a ticked payment still counts after any change to the debts or the lines" {
  var trip = three_friends()
  trip.add_debt(Debt { arrow: Arrow(0, 1, 500) })
  trip.add_debt(Debt { arrow: Arrow(2, 1, 100) })
  trip.toggle_paid([Arrow(0, 1, 500)], Arrow(0, 1, 500))
  match each(0..5) {
    0 => trip.add_debt(Debt { arrow: Arrow(1, 2, 7) })
    1 => trip.replace_debt(1, Debt { arrow: Arrow(1, 2, 7) })
    2 => trip.remove_debt(1)
    3 => trip.set_line(Line(0, 2), true)
    else => trip.remove_friend(2)
  }

  expect trip.paid.is_empty() and net(trip.arrows(), 0) == 0
}
