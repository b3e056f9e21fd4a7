import ../helpers/fixtures { OneOfFive, all_joined, entered, picnic, text_of }
import ./arrow { net }

fn three_friends() -> Trip {
  var trip = Trip()
  for name in ["Ana", "Ben", "Cy"] { trip.add_friend(name) }
  trip
}

fn reread(text: Str) -> Trip { mend(parse(text) else panic("it can't be read")) }

test "a name is trimmed, and can't be blank or someone else's" {
  var trip = three_friends()
  expect trip.add_friend("  ") fails NameProblem.blank
  expect trip.add_friend(" ANA ") fails NameProblem.taken
  expect trip.rename(1, "cy") fails NameProblem.taken
  trip.rename(1, " BEN ")
  expect trip.friends.map(friend => friend.name) == ["Ana", "BEN", "Cy"]
}

test "a name that shows as nothing, or as someone else's, is refused" {
  var trip = three_friends()
  trip.add_friend("Ana B")
  twin = each("Ana  B", "Ana\u{a0}B", "\u{202a}Ana\u{202c}")
  expect trip.add_friend(twin) fails NameProblem.taken
  expect trip.add_friend("\u{200b}") fails NameProblem.blank
}

// Soft hyphens, joiners, marks of direction, fillers, variation selectors and a control code.
const unseen = [
  "\u{ad}", "\u{34f}", "\u{200b}", "\u{200d}", "\u{200e}", "\u{202c}", "\u{2060}", "\u{3164}",
  "\u{fe0f}", "\u{feff}", "\u{e0100}", "\u{1}", "",
]

const gaps = [" ", "  ", "\t", "\n", "\u{a0}", "\u{2009}", "\u{202f}", "\u{3000}"]

test "no mix of gaps and unseen characters makes a new name, typed or saved" (picks: [u8; 6]) {
  marks = picks.map(pick => unseen[pick % unseen.size])
  gap = "{gaps[picks[0] % gaps.size]}{marks[1]}{gaps[picks[2] % gaps.size]}"
  twin = "{marks[3]}Zoe{marks[4]}\u{308}{gap}B{marks[5]}"

  var trip = three_friends()
  trip.rename(0, "Zoë B")
  expect trip.add_friend(twin) fails NameProblem.taken
  expect trip.rename(1, twin) fails NameProblem.taken
  expect trip.add_friend(gap) fails NameProblem.blank

  text = json.encode(trip.written())
  mended = reread(text.replace(`"Ben"`, json.encode(twin)).replace(`"Cy"`, json.encode(gap)))
  expect mended.name(1) == "{twin} 2" and mended.name(2) == "Friend 1"
}

test "names that can be told apart are all accepted" {
  var trip = Trip()
  for name in ["Zoe B", "Zoë B", "ZoeB", "Zoe B.", "李", "דן", "🙂", "🙃"] { trip.add_friend(name) }
  expect trip.friends.size == 8
}

test "a thirteenth friend is refused" {
  var trip = Trip()
  for number in 1..=12 { trip.add_friend("Friend {number}") }
  expect trip.friends.size == 12
  expect trip.add_friend("One more") fails NameProblem.no_room
}

test "a newcomer inherits nothing from someone who left" {
  var trip = three_friends()
  trip.set_all_lines(true)
  for arrow in [Arrow(0, 1, 5), Arrow(1, 2, 5), Arrow(2, 0, 7)] {
    trip.add_entry(:debt(Debt { arrow }))
  }

  trip.remove_friend(1)
  trip.add_friend("Dee")
  expect trip.people() == [0, 2, 1]
  expect trip.arrows() == [Arrow(2, 0, 7), Arrow(0, 2, 5)] and trip.lines == [Line(0, 2)]
}

test "saved text that mentions a stranger isn't read" {
  var trip = three_friends()
  trip.add_entry(:debt(Debt { arrow: Arrow(0, 2, 5) }))
  text = json.encode(trip.written())
  expect reread(text) == trip
  expect parse(text.replace(`"to":2`, `"to":3`)) is none
}

test "a trip that the first version saved is read as it was, and is written the same way" {
  text = `{"title":"Tea","currency":"euro","friends":[{"id":2,"name":"Cy"},{"id":0,"name":"Ana"}],`
    + `"debts":[{"arrow":{"from":0,"to":2,"cents":9},"note":"Buns","is_repayment":false},`
    + `{"arrow":{"from":2,"to":0,"cents":4},"note":"","is_repayment":true}],`
    + `"lines":[{"low":0,"high":2}],"paid":[{"from":0,"to":2,"cents":5}]}`
  trip = reread(text)
  expect entered(trip) == [Arrow(0, 2, 9)] and trip.paid == [Arrow(0, 2, 5)]
  expect json.encode(trip.written()) == text
}

test "any saved debt or repayment counts as its arrow, and is written the same way" (
  from: OneOfFive,
  cents: Cents,
  note: Text,
  is_repayment: Bool,
) {
  arrow = Arrow(from, (from + 1) % 5, cents)
  row = `{"arrow":`
    + json.encode(arrow)
    + `,"note":`
    + json.encode(note)
    + `,"is_repayment":`
    + "{is_repayment}"
    + `}`
  text = text_of(all_joined("A B C D E")).replace(`"debts":[]`, `"debts":[` + row + "]")
  trip = reread(text)
  expect trip.arrows() == [arrow] and trip.entries[0].is_repayment() == is_repayment
  expect text_of(trip) == text
}

test "a bill is read as it was first saved, and is written the same way" {
  text = `{"title":"","currency":"euro","friends":[{"id":2,"name":"Cy"},{"id":0,"name":"Ana"}],`
    + `"debts":[{"note":"","is_repayment":false,"bill":["Tea",2,10,"by_amounts",true,`
    + `[{"person":2,"weight":1},{"person":0,"weight":3}]]}],`
    + `"lines":[{"low":0,"high":2}],"paid":[{"from":0,"to":2,"cents":7}]}`
  trip = reread(text)
  expect trip.arrows() == [Arrow(0, 2, 7)] and json.encode(trip.written()) == text
}

test "a saved trip whose names clash is kept, and the later ones are numbered" {
  text = json.encode(three_friends().written())
  triplets = reread(text.replace("Ben", "Ana").replace("Cy", "ANA"))
  expect triplets.friends.map(friend => friend.name) == ["Ana", "Ana 2", "ANA 3"]
  expect reread(text.replace("Ben", " ")).name(1) == "Friend 1"
}

test "saved text that gives two friends one number isn't read" {
  expect parse(json.encode(three_friends().written()).replace(`"id":1`, `"id":0`)) is none
}

test "a ticked payment still counts after any change to the debts or the lines" {
  var trip = three_friends()
  trip.add_entry(:debt(Debt { arrow: Arrow(0, 1, 500) }))
  trip.add_entry(:debt(Debt { arrow: Arrow(2, 1, 100) }))
  trip.add_friend("Dee")
  for line in [Line(0, 1), Line(2, 3)] { trip.set_line(line, true) }
  trip.toggle_paid(plan.settle(trip.arrows(), trip.lines), Arrow(0, 1, 500))
  match each(0..5) {
    0 => trip.add_entry(:debt(Debt { arrow: Arrow(1, 2, 7) }))
    1 => trip.replace_entry(1, :debt(Debt { arrow: Arrow(1, 2, 7) }))
    2 => trip.remove_entry(1)
    3 => trip.set_line(Line(0, 2), true)
    else => trip.remove_friend(3)
  }

  expect trip.paid.is_empty() and net(trip.arrows(), 0) == 0
}

test "a payment of an earlier plan can't be ticked" {
  var trip = three_friends()
  trip.set_all_lines(true)
  trip.add_entry(:debt(Debt { arrow: Arrow(0, 1, 2000) }))
  earlier = plan.settle(trip.arrows(), trip.lines)
  trip.add_entry(:debt(Debt { arrow: Arrow(0, 1, 3000) }))
  expect trip.toggle_paid(earlier, Arrow(0, 1, 2000)) fails WrongPlan {}
  trip.toggle_paid(plan.settle(trip.arrows(), trip.lines), Arrow(0, 1, 2000))
  expect trip.paid.is_empty()
}

// In the picnic, Ana pays Dee $30, and then Dee pays Ben $20 and Cy $15.25.
test "part of a payment is refused unless it's unticked, in turn and no smaller than the part" {
  var trip = picnic()
  agreed = plan.settle(trip.arrows(), trip.lines)
  expect trip.pay_part(agreed, Arrow(0, 3, 3000), 3001) fails MoreThanThePayment {}
  expect trip.pay_part(agreed, Arrow(0, 1, 3000), 5) fails NotDue {}
  expect trip.pay_part(agreed, Arrow(3, 1, 2000), 5) fails NotDue {}
  trip.pay_part(agreed, Arrow(0, 3, 3000), 3000)
  expect trip.paid == [Arrow(0, 3, 3000)] and trip.entries == picnic().entries
  expect trip.pay_part(agreed, Arrow(0, 3, 3000), each(5, 3000)) fails NotDue {}
}

test "a part payment makes repayments of itself and the ticks, and can't be sent twice" {
  var trip = picnic()
  agreed = plan.settle(trip.arrows(), trip.lines)
  trip.toggle_paid(agreed, Arrow(0, 3, 3000))
  trip.pay_part(agreed, Arrow(3, 1, 2000), 1999)
  expect trip.pay_part(agreed, Arrow(3, 1, 2000), 1999) fails WrongPlan {}
  expect trip.paid.is_empty() and trip.entries.count(entry => entry.is_repayment()) == 2
  expect trip.people().map(person => trip.due(person)) == [0, 1, 1525, -1526]
}

// Ana can only reach Cy through Ben. This ticks the first few payments, and then removes Ben. It
// does so both while they're ticks, and after a change has made them repayments.
fn without_ben(debts: [Arrow], ticks: Int) -> List<Int> {
  var trip = three_friends()
  for line in [Line(0, 1), Line(1, 2)] { trip.set_line(line, true) }
  for arrow in debts { trip.add_entry(:debt(Debt { arrow })) }
  agreed = plan.settle(trip.arrows(), trip.lines)
  for payment in agreed.payments[..ticks] { trip.toggle_paid(agreed, payment) }

  var changed = copy trip
  changed.set_line(Line(0, 2), true)
  changed.remove_friend(1)
  trip.remove_friend(1)
  expect changed.entries == trip.entries and trip.paid.is_empty()
  trip.people().map(person => net(trip.arrows(), person))
}

test "what a go-between passed on still counts once they've been removed" {
  expect without_ben([Arrow(0, 2, 500)], 2) == [0, 0]
  expect without_ben([Arrow(0, 2, 500), Arrow(1, 2, 70)], 2) == [0, 0]
  expect without_ben([Arrow(0, 2, 500), Arrow(0, 1, 70)], 2) == [0, 0]
}

test "a go-between may leave with money that they were owed, but not with someone else's" {
  expect without_ben([Arrow(0, 2, 500)], 1) fails NotSquare { cents: -500 }
  expect without_ben([Arrow(0, 2, 500), Arrow(2, 1, 70)], 2) == [0, 0]
}

test "a friend who owes as much as they're owed may leave before or after paying, but not halfway" {
  debts = [Arrow(0, 1, 500), Arrow(1, 2, 500)]
  expect without_ben(debts, 0) == [-500, 500]
  expect without_ben(debts, 1) fails NotSquare { cents: -500 }
  expect without_ben(debts, 2) == [0, 0]
}
