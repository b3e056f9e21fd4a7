import test_tabs { BrowserTab, css, open_tab, role }
import ../helpers/drawing { arrows }
import ../helpers/fixtures { all_joined, crowd }
import ../helpers/lists { bills, entries, plan_of, shares }
import ../helpers/steps { begin_bill, open_in_language, open_picnic, open_trip, share_by, tick }

with test_tabs

test "a bill is one row, with an arrow from each sharer but the payer, and one Undo takes it back" {
  tab = open_picnic()
  tab.click("Split a bill")
  tab.type("Who paid", "Dee")
  tab.type("Amount", "100")
  tab.type("What for", "Taxi")
  tab.click(role(:checkbox, "Ben"))
  expect tab.is_visible("The others will owe Dee $66.66 for this.")
  tab.click("Save")
  expect bills(tab) == ["Taxi, paid by Dee | Evenly: Ana, Cy and Dee | $100.00"]
  expect tab.count(css(".entry")) == 5 and tab.is_visible("4 debts and 1 bill, $175.25")
  expect arrows(tab).filter(arrow => arrow.ends_with("Dee")) == ["Ana→Dee", "Cy→Dee"]
  tab.click("Undo")
  expect tab.is_visible("4 debts, $75.25")
}

test "a bill that nobody else shared can't be saved" {
  tab = open_picnic()
  tab.click("Split a bill")
  tab.type("Amount", "100")
  for name in ["Ben", "Cy", "Dee", "Ana"] { tab.click(role(:checkbox, name)) }
  expect tab.is_disabled("Save") and tab.is_visible("Tick someone other than Ana.")
}

test "a bill that its payer didn't share is saved in full, beside a payment that was ticked" {
  tab = open_picnic()
  tick(tab, "Ana has paid Dee")
  tab.click("Debts")
  tab.click("Split a bill")
  tab.type("Amount", "10.01")
  tab.click(role(:checkbox, "Ana"))
  tab.click("Save")
  tab.reload()
  expect bills(tab) == ["A bill, paid by Ana | Evenly: Ben, Cy and Dee | $10.01"]
  expect tab.texts(css(".token small")) == ["+$10.01", "+$16.66", "+$11.91", "−$38.58"]
}

test "a bill that's half entered outlasts a change to the debts in another tab" {
  tab = open_picnic()
  tab.click("Split a bill")
  tab.type("Amount", "100")
  other = open_tab("/")
  other.click(css(".debt", showing: "Cheese"))
  other.click("Delete")
  expect tab.is_visible("The others will owe Ana $75.00 for this.")
  tab.click("Save")
  expect other.is_visible("3 debts and 1 bill, $135.25")
}

fn reopen(tab: BrowserTab) {
  tab.click("Debts")
  tab.click(css(".bill"))
}

fn change(tab: BrowserTab, field: Str, typed: Str) {
  reopen(tab)
  tab.type(field, typed)
  tab.click("Save")
}

test "a bill can be changed or deleted, each in one step of Undo" {
  tab = open_trip(all_joined("Ana Ben Cleo"))
  begin_bill(tab, "Ben", "100", "Dinner")
  tab.click("Save")
  expect tab.texts(css(".entry .amount")) == ["$100.00"] and tab.is_visible("1 bill, $100.00")
  expect plan_of(tab) == ["Ana pays Ben $33.33", "Cleo pays Ben $33.33"]
  expect tab.is_visible("1 bill becomes 2 payments.")
  change(tab, "Amount", "100.01")
  expect plan_of(tab) == ["Ana pays Ben $33.33", "Cleo pays Ben $33.34"]
  reopen(tab)
  tab.click("Delete")
  expect tab.is_visible("Nobody owes anything yet.") and arrows(tab) == []
  for total in ["$100.01", "$100.00"] {
    tab.click("Undo")
    expect bills(tab) == ["Dinner, paid by Ben | Evenly: Ana, Ben and Cleo | {total}"]
  }
}

test "a tie goes to the next friend after a payer who didn't share, also when the payer changes" {
  tab = open_trip(all_joined("Ana Ben Cleo Dev"))
  begin_bill(tab, "Cleo", "10")
  tab.click(role(:checkbox, "Cleo"))
  tab.click("Save")
  expect plan_of(tab) == ["Ana pays Cleo $3.33", "Ben pays Cleo $3.33", "Dev pays Cleo $3.34"]
  change(tab, "Who paid", "Ben")
  expect plan_of(tab) == ["Ana pays Ben $3.33", "Dev pays Ben $3.33"]
}

test "a tie goes by the list of friends, where a newcomer is last whatever their number" {
  var trip = all_joined("Ana Ben Cleo")
  trip.remove_friend(1)
  trip.add_friend("Dev")
  tab = open_trip(trip)
  begin_bill(tab, "Ana", "1.01")
  tab.click("Save")
  expect tab.texts(css(".token small")) == ["+$0.67", "−$0.34", "−$0.33"]
}

test "pointing at a bill picks out its arrows" {
  tab = open_picnic()
  begin_bill(tab, "Cy", "9")
  tab.click(role(:checkbox, "Ben"))
  tab.click("Save")
  tab.hover(css(".bill"))
  expect arrows(tab, ".usual") == ["Ana→Cy", "Dee→Cy"]
}

test "a bill's form closes if another tab changes the debts, so it can't overwrite the wrong row" {
  tab = open_picnic()
  begin_bill(tab, "Cy", "9")
  tab.click("Save")
  reopen(tab)
  expect tab.is_visible("Change this bill")
  other = open_tab("/")
  other.click(css(".debt", showing: "Cheese"))
  other.click("Delete")
  expect not tab.is_visible("Change this bill")
}

fn figures(tab: BrowserTab, unit: Str) -> Text {
  tab.texts(css(".sharer .name")).map(name => tab.value("{name}'s {unit}")).join(" ")
}

fn expect_unsaved(tab: BrowserTab) {
  tab.press_in("What for", "enter")
  expect tab.count(css("dialog")) == 1 and bills(tab) == []
}

test "by parts, the form shows each share, and only takes whole parts from 1 to 99" {
  tab = open_trip(all_joined("Ana Ben Cleo Dev"))
  begin_bill(tab, "Ana", "1000", "House")
  expect shares(tab) == "$250.00 $250.00 $250.00 $250.00"
  for typed in ["0", "1.5", "100"] {
    share_by(tab, "parts", "7 7 3 {typed}")
    expect shares(tab) == "– – – –"
    expect_unsaved(tab)
  }

  share_by(tab, "parts", "7 7 3 2")
  expect shares(tab) == "$368.42 $368.42 $157.90 $105.26"
  for name in ["Ben", "Cleo", "Dev"] { tab.click(role(:checkbox, name)) }
  expect_unsaved(tab)
  for name in ["Ben", "Cleo", "Dev"] { tab.click(role(:checkbox, name)) }
  tab.click("Save")
  tab.reload()
  reopen(tab)
  expect figures(tab, "parts") == "7 7 3 2" and tab.value("What for") == "House"
}

test "by amounts, a difference has to be spread, and the form reopens as it was filled in" {
  tab = open_trip(all_joined("Ana Ben Cleo"))
  begin_bill(tab, "Cleo", "70")
  share_by(tab, "amount", "12.50 30 17.50")
  expect tab.is_visible("$10.00 is missing from the amounts.") and tab.is_disabled("Save")
  expect_unsaved(tab)
  tab.click("Spread the difference")
  expect shares(tab) == "$14.58 $35.00 $20.42"
  tab.click("Save")
  tab.reload()
  reopen(tab)
  expect figures(tab, "amount") == "12.50 30.00 17.50" and tab.value("Amount") == "70.00"
  expect tab.is_checked("Spread the difference")
  tab.type("Amount", "54")
  expect shares(tab) == "$11.25 $27.00 $15.75"
  tab.click("Spread the difference")
  expect tab.is_visible("The amounts come to $6.00 too much.") and tab.is_disabled("Save")
  tab.type("Amount", "60")
  tab.click("Save")
  expect plan_of(tab) == ["Ana pays Cleo $12.50", "Ben pays Cleo $30.00"]
}

test "each way keeps its figures while another is tried, and only the chosen one is saved" {
  tab = open_trip(all_joined("Ana Ben Cleo"))
  begin_bill(tab, "Ana", "90")
  share_by(tab, "parts", "2")
  share_by(tab, "amount", "50 30 20")
  tab.click("Spread the difference")
  expect shares(tab) == "$45.00 $27.00 $18.00"
  tab.click("By parts")
  expect shares(tab) == "$45.00 $22.50 $22.50"
  tab.click("By amounts")
  expect shares(tab) == "$45.00 $27.00 $18.00"
  for step in ["Evenly", "Save"] { tab.click(step) }
  expect plan_of(tab) == ["Ben pays Ana $30.00", "Cleo pays Ana $30.00"]
}

test "pressing the way that's already chosen leaves a refused figure to be corrected" {
  tab = open_trip(all_joined("Ana Ben Cleo"))
  begin_bill(tab, "Ana", "90")
  share_by(tab, "parts", "0 2")
  tab.click("By parts")
  expect figures(tab, "parts") == "0 2 1"
}

test "a sharer with no amount stops a bill, even if the others add up" {
  tab = open_trip(all_joined("Ana Ben Cleo"))
  begin_bill(tab, "Cleo", "70")
  share_by(tab, "amount", "30 40 {each("", "0", "0.001", "10000000.01")}")
  expect shares(tab) == "$30.00 $40.00 –" and tab.is_visible("Fill in each sharer, or untick them.")
  expect_unsaved(tab)
  tab.click(role(:checkbox, "Cleo"))
  tab.click("Save")
  expect bills(tab) == ["A bill, paid by Cleo | By amounts: Ana and Ben | $70.00"]
}

test "a sharer's amount takes a decimal comma where the total does" {
  tab = open_in_language(all_joined("Ana Ben"), "de")
  begin_bill(tab, "Ana", "25,00")
  share_by(tab, "amount", "12,50 12.50")
  tab.click("Save")
  expect plan_of(tab) == ["Ben pays Ana $12.50"]
}

test "the page shares the largest amounts to the cent" {
  tab = open_trip(all_joined("Ana Ben Cleo"))
  begin_bill(tab, "Ben", "9999999.99")
  share_by(tab, "amount", "10000000 9999999.99 0.01")
  tab.click("Spread the difference")
  expect shares(tab) == "$5,000,000.00 $4,999,999.99 $0.00"
}

test "ticks stay until a share changes, and then count as repayments" {
  tab = open_trip(all_joined("Ana Ben Cleo"))
  begin_bill(tab, "Ana", "90")
  tab.click("Save")
  tick(tab, "Ben has paid Ana")
  change(tab, "What for", "Lunch")
  expect plan_of(tab).size == 2 and tab.is_checked("Ben has paid Ana")
  reopen(tab)
  share_by(tab, "parts", "2 2 2")
  tab.click("Save")
  expect bills(tab) == ["Lunch, paid by Ana | By parts: Ana, Ben and Cleo | $90.00"]
  expect plan_of(tab).size == 2 and tab.is_checked("Ben has paid Ana")

  change(tab, "Amount", "60")
  expect entries(tab, ".repayment") == ["Ben paid Ana $30.00"]
  expect plan_of(tab) == ["Cleo pays Ana $10.00", "Cleo pays Ben $10.00"]
  reopen(tab)
  tab.click("Delete")
  expect plan_of(tab) == ["Ana pays Ben $30.00"]
}

test "a change to the payer's own share alone also makes the ticks repayments" {
  tab = open_trip(all_joined("Ana Ben Cleo"))
  begin_bill(tab, "Ana", "90")
  tab.click("Save")
  tick(tab, "Ben has paid Ana")
  reopen(tab)
  tab.type("Amount", "100")
  share_by(tab, "amount", "40 30 30")
  tab.click("Save")
  expect entries(tab, ".repayment") == ["Ben paid Ana $30.00"]
}

test "twelve friends can share a bill in each way on a phone" {
  set_time_limit(3m)
  tab = open_trip(crowd())
  tab.resize(390, 800)
  for (unit, figure) in [("", ""), ("parts", "99 "), ("amount", "833333.33 ")] {
    begin_bill(tab, "Bo", "9999999.96", "W".repeat(60))
    if unit != "" { share_by(tab, unit, figure.repeat(12)) }
    expect not tab.overflows_horizontally(
      css("html, dialog, form, .fields, .sharers, .ways, .sharer")
    )
    box = tab.bounding_box(css("dialog"))
    expect box.x >= 0.0 and box.x + box.width <= 390.0
    tab.click("Save")
  }

  expect bills(tab).size == 3 and not tab.overflows_horizontally(css("html, .panel-body"))
}

fn is_within(tab: BrowserTab, target: Str, frame: Str) -> Bool {
  (inner, outer) = (tab.bounding_box(target), tab.bounding_box(frame))
  outer.y <= inner.y and inner.y + inner.height <= outer.y + outer.height
}

fn expect_buttons_in_view(tab: BrowserTab, buttons: [Str]) {
  box = tab.bounding_box(css("dialog"))
  expect box.y >= 0.0 and box.y + box.height <= 800.0
  for button in buttons {
    expect is_within(tab, button, css("dialog"))
    expect not tab.bounding_box(button).overlaps(tab.bounding_box(css(".fields")))
  }
}

test "with twelve sharers by amounts, the buttons stay in view and every field can be reached" {
  set_time_limit(3m)
  tab = open_trip(all_joined("Ana Ben Cleo Dev Elif Finn Gus Hana Ines Jon Kemi Lars"))
  tab.resize(each(1280, 390), 800)
  begin_bill(tab, "Ana", "130")
  expect_buttons_in_view(tab, ["Cancel", "Save"])
  share_by(tab, "amount", "10 ".repeat(12))
  expect tab.is_visible("$10.00 is missing from the amounts.")
  expect is_within(tab, role(:alert), css("dialog"))
  for step in ["Spread the difference", "Save", css(".bill")] { tab.click(step) }

  expect_buttons_in_view(tab, ["Delete", "Cancel", "Save"])
  expect not is_within(tab, "Spread the difference", css(".fields"))
  amounts = tab.texts(css(".sharer .name")).map(name => "{name}'s amount")
  for field in amounts + ["Spread the difference", "What for", "Amount", "Who paid"] {
    tab.focus(field)
    expect is_within(tab, field, css(".fields"))
  }

  tab.scroll_by(css(".fields"), 0.0, 1000.0)
  expect is_within(tab, "Spread the difference", css(".fields"))
  expect_buttons_in_view(tab, ["Delete", "Cancel", "Save"])
}
