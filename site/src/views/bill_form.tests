import test_tabs { css, open_tab, role }
import ../helpers { entries, open_picnic }

with test_tabs

test "a bill becomes a debt for each sharer but the payer, and one Undo takes them all back" {
  tab = open_picnic()
  tab.click("Split a bill")
  tab.type("Who paid", "Dee")
  tab.type("Amount", "100")
  tab.type("What for", "Taxi")
  tab.click(role(:checkbox, "Ben"))
  expect tab.is_visible("The others will owe Dee $66.67 for this.")
  tab.click("Save")
  expect entries(tab, ".debt")[..3]
    == ["Cy owes Dee $33.33", "Ana owes Dee $33.34", "Dee owes Cy $5.25"]
  expect tab.count(css(".debt", showing: "Taxi")) == 2
  tab.click("Undo")
  expect tab.is_visible("4 debts, $75.25")
}

test "a bill that nobody else shared can't be saved" {
  tab = open_picnic()
  tab.click("Split a bill")
  tab.type("Amount", "100")
  for name in ["Ben", "Cy", "Dee", "Ana"] { tab.click(role(:checkbox, name)) }
  expect tab.is_disabled("Save") and tab.is_visible("Tick someone other than Ana.")
}

test "a bill that its payer didn't share is saved in full, beside a payment that was ticked" {
  tab = open_picnic()
  tab.click("Settle up")
  tab.click("Ana has paid Dee")
  tab.click("Debts")
  tab.click("Split a bill")
  tab.type("Amount", "10.01")
  tab.click(role(:checkbox, "Ana"))
  tab.click("Save")
  tab.reload()
  expect entries(tab, ".debt")[..3]
    == ["Dee owes Ana $3.33", "Cy owes Ana $3.34", "Ben owes Ana $3.34"]
  expect tab.texts(css(".token small")) == ["+$10.01", "+$16.66", "+$11.91", "−$38.58"]
}

test "a bill that's half entered outlasts a change to the debts in another tab" {
  tab = open_picnic()
  tab.click("Split a bill")
  tab.type("Amount", "100")
  other = open_tab("/")
  other.click(css(".debt", showing: "Cheese"))
  other.click("Delete")
  expect tab.is_visible("The others will owe Ana $75.00 for this.")
  tab.click("Save")
  expect other.is_visible("6 debts, $110.25")
}
