import test_tabs { BrowserTab, css, open_tab, role }
import ../helpers/drawing { arrows, names, roads }
import ../helpers/fixtures { all_joined, text_of }
import ../helpers/lists { bills, entries, payments, plan_of, shares }
import ../helpers/steps {
  add_friend, ask_to_remove, begin_bill, open_picnic, open_trip, remove_and_confirm, share_by, tick,
}
import ../rules/samples

with test_tabs

test "a new trip begins by asking who came, and has room for twelve" {
  tab = open_tab("/")
  tab.click("New trip")
  tab.click("Start from scratch")
  expect tab.is_focused("New friend's name")
  for number in 1..=13 { add_friend(tab, "F{number}") }
  expect names(tab) == "F1 F2 F3 F4 F5 F6 F7 F8 F9 F10 F11 F12"
  expect tab.is_visible("There's room for 12 friends at most.")
}

test "a blank or repeated name is refused, with the reason" {
  tab = open_picnic()
  tab.click("Friends")
  add_friend(tab, " ")
  expect tab.is_visible("Type a name first.")
  add_friend(tab, "ana")
  expect tab.has_text(css(".problem"), "already has that name")
  tab.type("Rename Ben", "Cy")
  tab.press("enter")
  expect tab.has_text(css(".toast"), "already has that name") and tab.value("Rename Ben") == "Ben"
  expect names(tab) == "Ana Ben Cy Dee" and tab.is_disabled("Undo")
}

test "a new name, title or currency shows at once" {
  tab = open_picnic()
  tab.click("Friends")
  tab.type("Rename Ben", "Benno")
  tab.type("Trip name", "Lunch")
  tab.type("Currency", "Pounds")
  expect names(tab) == "Ana Benno Cy Dee" and tab.texts(css(".trip-title")) == ["Lunch"]
  expect tab.texts(css(".token small")) == ["−£30", "+£20", "+£15.25", "−£5.25"]
}

// Ben has had his $20, so he's square. Dee still holds $10 of Ana's.
fn open_with_ben_paid() -> BrowserTab {
  tab = open_picnic()
  for box in ["Ana has paid Dee", "Dee has paid Ben"] { tick(tab, box) }
  tab
}

test "removing a friend asks first, and takes their debts and lines too" {
  tab = open_with_ben_paid()
  for answer in ["Cancel", "Remove"] {
    ask_to_remove(tab, "Ben")
    expect tab.has_text(css("dialog"), "That erases Ben's 3 debts or payments and 1 line.")
    tab.click(role(:button, answer))
  }

  expect arrows(tab) == ["Ana→Cy", "Ana→Dee", "Cy→Ana", "Dee→Ana", "Dee→Cy"]
  expect roads(tab) == ["Ana–Dee", "Cy–Dee"]
  tab.click("Undo")
  expect arrows(tab).size == 4
}

test "once a go-between has passed the money on, removing them makes nobody pay twice" {
  tab = open_picnic()
  for box in ["Ana has paid Dee", "Dee has paid Ben", "Dee has paid Cy"] { tick(tab, box) }
  ask_to_remove(tab, "Dee")
  question = tab.texts(css("dialog p"))
  tab.click(role(:button, "Remove"))
  expect tab.texts(css(".token small")) == ["even", "even", "even"]
  expect question == [
    "That erases Dee's 4 debts or payments and 3 lines. What each of the others owes or is owed "
      + "in all stays the same, by way of 2 new debts between them.",
  ]
  tab.click("Debts")
  expect entries(tab, ".debt")[..2] == ["Cy owes Ana $10.00", "Ben owes Ana $20.00"]
}

test "a go-between who has passed on only some of the money owes the rest, and their own debt" {
  tab = open_with_ben_paid()
  ask_to_remove(tab, "Dee")
  expect tab.has_text(css(".toast"), "Dee still owes $15.25,") and names(tab) == "Ana Ben Cy Dee"
}

test "if another tab replaces the trip during the question, nobody else is removed" {
  tab = open_with_ben_paid()
  ask_to_remove(tab, "Ben")
  tab.store(:local, "trip", text_of(samples.ski_cabin()))
  tab.click(role(:button, "Remove"))
  expect names(tab) == "Ines Jon Kemi Lars Mei Noor"
  expect tab.has_text(css(".toast"), "nobody was removed")
}

const chain = [("Ana", "Ben"), ("Ben", "Cleo")]
const triangle = [("Ana", "Ben"), ("Ben", "Cleo"), ("Ana", "Cleo")]
const through_ben = [("Ana", "Ben", 3000, "Taxi"), ("Ben", "Cleo", 3000, "Lunch")]

fn open_three(debts: [samples.Owing], lines: [(Str, Str)]) -> BrowserTab {
  open_trip(samples.build("", :dollar, ["Ana", "Ben", "Cleo"], debts, lines))
}

fn expect_all_even(tab: BrowserTab, friends: Int) {
  tab.click("Settle up")
  expect payments(tab) == [] and tab.count(css(".stuck")) == 0
  expect tab.texts(css(".token small")) == List.filled(friends, "even")
}

test "friends who were even stay even when one is removed, also after a reload" {
  tab = open_three(through_ben, triangle)
  tick(tab, "Ana has paid Cleo")
  remove_and_confirm(tab, "Ben")
  expect_all_even(tab, 2)
  tab.reload()
  expect_all_even(tab, 2)
}

test "a go-between who holds money can't be removed, nor can its owner, but its payer can" {
  tab = open_three([("Ana", "Cleo", 5000, "")], chain)
  tick(tab, "Ana has paid Ben")
  saved = tab.stored(:local, "trip")
  for (name, reason) in [("Ben", "still owes $50.00"), ("Cleo", "is still owed $50.00")] {
    ask_to_remove(tab, name)
    expect tab.count(css("dialog")) == 0 and tab.stored(:local, "trip") == saved
    expect tab.has_text(
      css(".toast"),
      "{name} {reason}, and can't be removed. "
        + "They must settle up, or have their debts deleted, first.",
    )
  }

  tab.click("Settle up")
  expect tab.is_checked("Ana has paid Ben")
  remove_and_confirm(tab, "Ana")
  tab.click("Settle up")
  expect payments(tab) == ["Ben pays Cleo $50.00"]
}

test "one Undo brings back a friend with their debts, their lines and the ticks" {
  tab = open_three(through_ben, triangle)
  tick(tab, "Ana has paid Cleo")
  saved = tab.stored(:local, "trip")
  ask_to_remove(tab, "Ben")
  expect tab.texts(css("dialog p")) == [
    "That erases Ben's 2 debts or payments and 2 lines. What each of the others owes or is owed "
      + "in all stays the same, by way of 1 new debt between them. "
      + "The payments that they've ticked off move to the list of debts.",
  ]
  tab.click(role(:button, "Remove"))
  tab.click("Debts")
  expect entries(tab, ".entry") == ["Ana owes Cleo $30.00", "Ana paid Cleo $30.00"]
  tab.click("Undo")
  tab.click("Settle up")
  expect tab.stored(:local, "trip") == saved and tab.is_checked("Ana has paid Cleo")
}

test "a debt that's carried over names who left, and can be changed or deleted" {
  tab = open_three(through_ben, triangle)
  remove_and_confirm(tab, "Ben")
  tab.click("Settle up")
  expect payments(tab) == ["Ana pays Cleo $30.00"]
  tab.click("Debts")
  expect entries(tab, ".entry") == ["Ana owes Cleo $30.00"]
  tab.click(css(".debt", showing: "Carried over when Ben left"))
  tab.type("Amount", "25")
  tab.click("Save")
  expect entries(tab, ".entry") == ["Ana owes Cleo $25.00"]
  tab.click(css(".debt"))
  tab.click("Delete")
  expect tab.is_visible("Nobody owes anything yet.")
}

test "if the others needed a friend's lines, the question says so, and their groups are named" {
  tab = open_three(through_ben, chain)
  ask_to_remove(tab, "Ben")
  expect tab.has_text(css("dialog"), "Without Ben, $30.00 will have no line to travel on.")
  tab.click(role(:button, "Remove"))
  tab.click("Settle up")
  expect payments(tab) == []
  expect tab.texts(css(".stuck li"))
    == ["Ana will still owe $30.00.", "Cleo will still be owed $30.00."]
}

test "once Lisbon is paid, the friends can leave one by one, and the rest stay even" {
  set_time_limit(3m)
  tab = open_tab("/")
  tab.click("Settle up")
  for number in 1..=payments(tab).size { tab.click(css("li:nth-child({number}) .payment input")) }
  for gone, name in ["Ben", "Hana", "Ana", "Finn", "Cleo", "Gus", "Dev"] {
    remove_and_confirm(tab, name)
    expect_all_even(tab, 7 - gone)
  }

  ask_to_remove(tab, "Elif")
  expect names(tab) == ""
}

test "a debt of a cent keeps both its friends, until it's deleted" {
  (name, reason, other) =
    each(("Ana", "still owes $0.01", "Ben"), ("Ben", "is still owed $0.01", "Ana"))
  owed = [("Ana", "Ben", 1, "")]
  tab = open_trip(samples.build("", :dollar, ["Ana", "Ben"], owed, [("Ana", "Ben")]))
  ask_to_remove(tab, name)
  expect tab.has_text(css(".toast"), "{name} {reason},") and names(tab) == "Ana Ben"
  tab.click("Debts")
  tab.click(css(".debt"))
  tab.click("Delete")
  ask_to_remove(tab, name)
  expect names(tab) == other
}

test "more than can be typed is carried over in parts, so that their form can save each" {
  debts = [("Ana", "Ben", 1_000_000_000, ""), ("Ben", "Cleo", 1_000_000_000, "")]
  tab = open_three(debts[..] + through_ben, triangle)
  remove_and_confirm(tab, "Ben")
  tab.click("Debts")
  tab.click(css(".debt", showing: "$10,000,000.00"))
  tab.type("What for", "Yacht")
  tab.click("Save")
  expect entries(tab, ".debt") == ["Ana owes Cleo $30.00", "Ana owes Cleo $10,000,000.00"]
  expect tab.texts(css(".debt small")) == ["Carried over when Ben left", "Yacht"]
}

test "each row says what its friend still owes or is owed, though the board ignores ticks" {
  tab = open_three([("Ana", "Cleo", 5000, "")], chain)
  tab.click("Friends")
  expect tab.texts(css(".standing")) == ["owes $50.00", "square", "is owed $50.00"]
  tick(tab, "Ana has paid Ben")
  tab.click("Friends")
  expect tab.texts(css(".standing")) == ["square", "owes $50.00", "is owed $50.00"]
  expect tab.texts(css(".token small")) == ["−$50", "even", "+$50"]
}

test "a bill shrinks when a sharer is removed, and a newcomer has no share in it until added" {
  tab = open_trip(all_joined("Ana Ben Cleo Dev"))
  begin_bill(tab, "Ana", "1000", "House")
  share_by(tab, "parts", "7 7 3 2")
  tab.click("Save")
  tick(tab, "Dev has paid Ana")
  saved = tab.stored(:local, "trip")
  remove_and_confirm(tab, "Dev")
  add_friend(tab, "Elif")
  expect tab.texts(css(".standing")).last() == "square"
  expect plan_of(tab) == ["Ben pays Ana $368.42", "Cleo pays Ana $157.90"]
  tab.click("Debts")
  expect bills(tab) == ["House, paid by Ana | By amounts: Ana, Ben and Cleo | $894.74"]
  tab.click(css(".entry"))
  expect shares(tab) == "$368.42 $368.42 $157.90" and not tab.is_checked("Spread the difference")
  tab.click(role(:checkbox, "Elif"))
  tab.click("Evenly")
  expect shares(tab) == "$223.69 $223.69 $223.68 $223.68"

  for step in ["Cancel", "Undo", "Undo", "Settle up"] { tab.click(step) }
  expect tab.stored(:local, "trip") == saved and tab.is_checked("Dev has paid Ana")
}

test "the question says how many bills go or shrink, and the rest is carried over" {
  tab = open_three([], triangle)
  for (payer, total, note) in [("Ben", "60", "Taxi"), ("Cleo", "120", "Boat")] {
    begin_bill(tab, payer, total, note)
    tab.click("Save")
  }

  ask_to_remove(tab, "Ben")
  expect tab.texts(css("dialog p")) == [
    "That erases Ben's 2 lines. 1 bill goes and 1 bill shrinks. What each of the others owes or is "
      + "owed in all stays the same, by way of 1 new debt between them. Check the bills first. "
      + "Changing or deleting one later won't take back Ben's share.",
  ]
  tab.click(role(:button, "Remove"))
  expect plan_of(tab) == ["Ana pays Cleo $60.00"]
  tab.click("Debts")
  expect entries(tab, ".entry") == ["Ana owes Cleo $20.00", "Boat, paid by Cleo $80.00"]
  tab.click(css(".bill"))
  expect shares(tab) == "$40.00 $40.00"
}

test "the page asks before a bill goes, even if nobody owes a cent on it" {
  tab = open_trip(samples.build("", :dollar, ["Ana", "Ben"], [], []))
  begin_bill(tab, "Ana", "0.01")
  tab.click("Save")
  ask_to_remove(tab, each("Ana", "Ben"))
  expect tab.texts(css("dialog p"))
    == ["1 bill goes. What each of the others owes or is owed in all stays the same."]
}

test "the question warns that a bill which shrinks won't give the leaver's share back" {
  tab = open_three([("Cleo", "Ben", 3000, "")], triangle)
  begin_bill(tab, "Ana", "90")
  tab.click("Save")
  ask_to_remove(tab, "Ben")
  expect tab.texts(css("dialog p")) == [
    "That erases Ben's 1 debt or payment and 2 lines. 1 bill shrinks. What each of the others owes "
      + "or is owed in all stays the same, by way of 1 new debt between them. Check the bills first. "
      + "Changing or deleting one later won't take back Ben's share.",
  ]
  for step in [role(:button, "Remove"), "Debts", css(".bill"), "Delete"] { tab.click(step) }
  expect plan_of(tab) == ["Cleo pays Ana $30.00"]
}

test "with a debt in place of that bill, there's no such warning" {
  tab = open_three([("Cleo", "Ben", 3000, ""), ("Ben", "Ana", 3000, "")], triangle)
  ask_to_remove(tab, "Ben")
  expect tab.texts(css("dialog p")) == [
    "That erases Ben's 2 debts or payments and 2 lines. What each of the others owes or is owed "
      + "in all stays the same, by way of 1 new debt between them.",
  ]
}

test "the question can have every one of its sentences at once" {
  names = ["Ana", "Ben", "Cleo", "Dev", "Elif"]
  debts = [("Dev", "Elif", 500, ""), ("Cleo", "Ben", 1000, "")]
  bills: List<samples.Receipt> = [
    ("", "Ben", 4000, :evenly, [("Ben", 1), ("Ana", 1)]),
    ("", "Ana", 9000, :evenly, [("Ana", 1), ("Ben", 1), ("Cleo", 1)]),
  ]
  tab = open_trip(samples.build("", :dollar, names, debts, chain[..] + [("Dev", "Elif")], bills))
  tick(tab, "Dev has paid Elif")
  ask_to_remove(tab, "Ben")
  expect tab.texts(css("dialog p")) == [
    "That erases Ben's 1 debt or payment and 2 lines. 1 bill goes and 1 bill shrinks. What each of "
      + "the others owes or is owed in all stays the same, by way of 1 new debt between them. The "
      + "payments that they've ticked off move to the list of debts. Without Ben, $40.00 will have no "
      + "line to travel on. Check the bills first. Changing or deleting one later won't take back "
      + "Ben's share.",
  ]
  for step in [role(:button, "Remove"), "Settle up", "Copy list"] { tab.click(step) }
  expect (tab.copied() else "").ends_with("Cleo still owes Ana $40.00, with no way to pay yet.")
}
