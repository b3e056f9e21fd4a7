import test_tabs { css, open_tab, role }
import ../helpers { arrows, bills, open_picnic }

with test_tabs

test "a bill is one row, with an arrow from each sharer but the payer, and one Undo takes it back" {
  tab = open_picnic()
  tab.click("Split a bill")
  tab.type("Who paid", "Dee")
  tab.type("Amount", "100")
  tab.type("What for", "Taxi")
  tab.click(role(:checkbox, "Ben"))
  expect tab.is_visible("The others will owe Dee $66.66 for this.")
  tab.click("Save")
  expect bills(tab) == ["Taxi, paid by Dee | Evenly: Ana, Cy and Dee | $100.00"]
  expect tab.count(css(".entry")) == 5 and tab.is_visible("4 debts and 1 bill, $175.25")
  expect arrows(tab).filter(arrow => arrow.ends_with("Dee")) == ["Ana→Dee", "Cy→Dee"]
  tab.click("Undo")
  expect tab.is_visible("4 debts, $75.25")
}

test "a bill that nobody else shared can't be saved" {
  tab = open_picnic()
  tab.click("Split a bill")
  tab.type("Amount", "100")
  for name in ["Ben", "Cy", "Dee", "Ana"] { tab.click(role(:checkbox, name)) }
  expect tab.is_disabled("Save") and tab.is_visible("Tick someone other than Ana.")
}

test "a bill that its payer didn't share is saved in full, beside a payment that was ticked" {
  tab = open_picnic()
  tab.click("Settle up")
  tab.click("Ana has paid Dee")
  tab.click("Debts")
  tab.click("Split a bill")
  tab.type("Amount", "10.01")
  tab.click(role(:checkbox, "Ana"))
  tab.click("Save")
  tab.reload()
  expect bills(tab) == ["A bill, paid by Ana | Evenly: Ben, Cy and Dee | $10.01"]
  expect tab.texts(css(".token small")) == ["+$10.01", "+$16.66", "+$11.91", "−$38.58"]
}

test "a bill that's half entered outlasts a change to the debts in another tab" {
  tab = open_picnic()
  tab.click("Split a bill")
  tab.type("Amount", "100")
  other = open_tab("/")
  other.click(css(".debt", showing: "Cheese"))
  other.click("Delete")
  expect tab.is_visible("The others will owe Ana $75.00 for this.")
  tab.click("Save")
  expect other.is_visible("3 debts and 1 bill, $135.25")
}
