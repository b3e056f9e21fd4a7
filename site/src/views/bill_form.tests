import test_tabs { BrowserTab, css, open_tab, role }
import ../helpers { all_joined, arrows, begin_bill, bills, open_picnic, open_trip, plan_of }

with test_tabs

test "a bill is one row, with an arrow from each sharer but the payer, and one Undo takes it back" {
  tab = open_picnic()
  tab.click("Split a bill")
  tab.type("Who paid", "Dee")
  tab.type("Amount", "100")
  tab.type("What for", "Taxi")
  tab.click(role(:checkbox, "Ben"))
  expect tab.is_visible("The others will owe Dee $66.66 for this.")
  tab.click("Save")
  expect bills(tab) == ["Taxi, paid by Dee | Evenly: Ana, Cy and Dee | $100.00"]
  expect tab.count(css(".entry")) == 5 and tab.is_visible("4 debts and 1 bill, $175.25")
  expect arrows(tab).filter(arrow => arrow.ends_with("Dee")) == ["Ana→Dee", "Cy→Dee"]
  tab.click("Undo")
  expect tab.is_visible("4 debts, $75.25")
}

test "a bill that nobody else shared can't be saved" {
  tab = open_picnic()
  tab.click("Split a bill")
  tab.type("Amount", "100")
  for name in ["Ben", "Cy", "Dee", "Ana"] { tab.click(role(:checkbox, name)) }
  expect tab.is_disabled("Save") and tab.is_visible("Tick someone other than Ana.")
}

test "a bill that its payer didn't share is saved in full, beside a payment that was ticked" {
  tab = open_picnic()
  tab.click("Settle up")
  tab.click("Ana has paid Dee")
  tab.click("Debts")
  tab.click("Split a bill")
  tab.type("Amount", "10.01")
  tab.click(role(:checkbox, "Ana"))
  tab.click("Save")
  tab.reload()
  expect bills(tab) == ["A bill, paid by Ana | Evenly: Ben, Cy and Dee | $10.01"]
  expect tab.texts(css(".token small")) == ["+$10.01", "+$16.66", "+$11.91", "−$38.58"]
}

test "a bill that's half entered outlasts a change to the debts in another tab" {
  tab = open_picnic()
  tab.click("Split a bill")
  tab.type("Amount", "100")
  other = open_tab("/")
  other.click(css(".debt", showing: "Cheese"))
  other.click("Delete")
  expect tab.is_visible("The others will owe Ana $75.00 for this.")
  tab.click("Save")
  expect other.is_visible("3 debts and 1 bill, $135.25")
}

fn reopen(tab: BrowserTab) {
  tab.click("Debts")
  tab.click(css(".bill"))
}

fn change(tab: BrowserTab, field: Str, typed: Str) {
  reopen(tab)
  tab.type(field, typed)
  tab.click("Save")
}

test "a bill can be changed or deleted, each in one step of Undo" {
  tab = open_trip(all_joined("Ana Ben Cleo"))
  begin_bill(tab, "Ben", "100", "Dinner")
  tab.click("Save")
  expect tab.texts(css(".entry .amount")) == ["$100.00"] and tab.is_visible("1 bill, $100.00")
  expect plan_of(tab) == ["Ana pays Ben $33.33", "Cleo pays Ben $33.33"]
  expect tab.is_visible("1 bill becomes 2 payments.")
  change(tab, "Amount", "100.01")
  expect plan_of(tab) == ["Ana pays Ben $33.33", "Cleo pays Ben $33.34"]
  reopen(tab)
  tab.click("Delete")
  expect tab.is_visible("Nobody owes anything yet.") and arrows(tab) == []
  for total in ["$100.01", "$100.00"] {
    tab.click("Undo")
    expect bills(tab) == ["Dinner, paid by Ben | Evenly: Ana, Ben and Cleo | {total}"]
  }
}

test "a tie goes to the next friend after a payer who didn't share, also when the payer changes" {
  tab = open_trip(all_joined("Ana Ben Cleo Dev"))
  begin_bill(tab, "Cleo", "10")
  tab.click(role(:checkbox, "Cleo"))
  tab.click("Save")
  expect plan_of(tab) == ["Ana pays Cleo $3.33", "Ben pays Cleo $3.33", "Dev pays Cleo $3.34"]
  change(tab, "Who paid", "Ben")
  expect plan_of(tab) == ["Ana pays Ben $3.33", "Dev pays Ben $3.33"]
}

test "a tie goes by the list of friends, where a newcomer is last whatever their number" {
  var trip = all_joined("Ana Ben Cleo")
  trip.remove_friend(1)
  trip.add_friend("Dev")
  tab = open_trip(trip)
  begin_bill(tab, "Ana", "1.01")
  tab.click("Save")
  expect tab.texts(css(".token small")) == ["+$0.67", "−$0.34", "−$0.33"]
}

test "pointing at a bill picks out its arrows" {
  tab = open_picnic()
  begin_bill(tab, "Cy", "9")
  tab.click(role(:checkbox, "Ben"))
  tab.click("Save")
  tab.hover(css(".bill"))
  expect arrows(tab, ".usual") == ["Ana→Cy", "Dee→Cy"]
}

test "a bill's form closes if another tab changes the debts, so it can't overwrite the wrong row" {
  tab = open_picnic()
  begin_bill(tab, "Cy", "9")
  tab.click("Save")
  reopen(tab)
  expect tab.is_visible("Change this bill")
  other = open_tab("/")
  other.click(css(".debt", showing: "Cheese"))
  other.click("Delete")
  expect not tab.is_visible("Change this bill")
}
