import test_tabs { css, open_tab }
import ../helpers/drawing { arrows }
import ../helpers/lists { entries, payments }
import ../helpers/steps { open_picnic, open_trip }
import ../rules/trip { Trip }

with test_tabs

const picnic_debts: List<Text> = [
  "Dee owes Cy $5.25",
  "Cy owes Ana $10.00",
  "Ben owes Cy $20.00",
  "Ana owes Ben $40.00",
]

test "a new debt reaches the list, the board and the payments" {
  tab = open_picnic()
  tab.click("Add a debt")
  tab.type("Who owes", "Cy")
  tab.type("To whom", "Dee")
  tab.click("Swap them")
  tab.type("Amount", "19.99")
  tab.type("What for", "Plums")
  tab.click("Save")
  expect entries(tab, ".debt")[0] == "Dee owes Cy $19.99" and tab.is_visible("Plums")
  expect tab.is_visible("5 debts, $95.24")
  expect arrows(tab).size == 4 and tab.texts(css(".tag.person-3")) == ["$25.24"]
  tab.click("Settle up")
  expect payments(tab)[2] == "Dee pays Cy $35.24"
}

test "a debt can be changed or deleted, and the others stay as they were" {
  tab = open_picnic()
  tab.click(css(".debt", showing: "Wine"))
  expect tab.value("Amount") == "20.00" and tab.value("What for") == "Wine"
  tab.type("Amount", "7.5")
  tab.press("enter")
  tab.click(css(".debt", showing: "Cheese"))
  tab.click("Delete")
  expect entries(tab, ".debt") == ["Dee owes Cy $5.25", "Cy owes Ana $10.00", "Ben owes Cy $7.50"]
}

test "an amount that isn't a positive number of cents is never saved" {
  tab = open_picnic()
  tab.click("Add a debt")
  for typed in ["", "0", "-4", "1.234", "lots", "10000000.01"] {
    tab.type("Amount", typed)
    tab.press("enter")
    expect tab.is_visible("A new debt")
  }

  tab.press("escape")
  expect entries(tab, ".debt") == picnic_debts
}

test "nobody can owe themselves, and a form that's abandoned leaves nothing behind" {
  tab = open_picnic()
  tab.click("Add a debt")
  tab.type("Amount", "3")
  tab.type("To whom", "Ana")
  expect tab.is_visible("Choose two different people.") and tab.is_disabled("Save")
  tab.click("Cancel")
  expect entries(tab, ".debt") == picnic_debts
  tab.click("Add a debt")
  expect tab.value("Amount") == ""
}

test "a form closes if another tab changes the debts, so it can't overwrite the wrong one" {
  tab = open_picnic()
  tab.click(css(".debt", showing: "Wine"))
  expect tab.is_visible("Change this debt")
  other = open_tab("/")
  other.click(css(".debt", showing: "Cheese"))
  other.click("Delete")
  expect not tab.is_visible("Change this debt")
}

test "pointing at a debt picks out its arrow" {
  tab = open_picnic()
  tab.hover(css(".debt", showing: "Wine"))
  expect arrows(tab, ".usual") == ["Ben→Cy"] and tab.texts(css(".tag")) == ["$20"]
}

test "a debt needs two friends" { expect open_trip(Trip()).is_disabled("Add a debt") }
