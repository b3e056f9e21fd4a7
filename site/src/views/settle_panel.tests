import test_tabs { BrowserTab, css }
import ../helpers { open_trip, payments, picnic }
import ../rules/samples
import ../rules/trip { Trip }

with test_tabs

fn open_plan(trip: Trip) -> BrowserTab {
  tab = open_trip(trip)
  tab.click("Settle up")
  tab
}

test "payments are listed in order, and the go-between's say what they wait for" {
  tab = open_plan(picnic())
  expect payments(tab) == ["Ana pays Dee $30.00", "Dee pays Ben $20.00", "Dee pays Cy $15.25"]
  expect tab.texts(css(".turn")) == ["1", "2", "3"]
  expect tab.texts(css(".payment small"))
    == List.filled(2, "As a go-between, after getting $30.00 from Ana")
  expect tab.count(css(".stuck")) == 0
  expect tab.texts(css(".balances td")).join(" ")
    == "Ana −$30 $30 $0 even Ben +$20 $0 $20 even "
      + "Cy +$15.25 $0 $15.25 even Dee −$5.25 $35.25 $30 even"
}

test "each group that can't settle is named with its amount, and still pays what it can" {
  tab = open_plan(picnic([("Cy", "Dee")]))
  expect tab.texts(css(".stuck li")) == [
    "Ana will still owe $30.00.",
    "Ben will still be owed $20.00.",
    "Cy and Dee together will still be owed $10.00.",
  ]
  expect payments(tab) == ["Dee pays Cy $5.25"]
  expect tab.texts(css(".left-over")) == ["−$30", "+$20", "+$10"]
}

test "a trip with nothing to pay says why" {
  expect open_plan(Trip()).is_visible("There's nothing to settle until someone owes something.")
  even =
    samples.build("", :euro, ["Ana", "Ben"], [("Ana", "Ben", 5, ""), ("Ben", "Ana", 5, "")], [])
  expect open_plan(even).is_visible("Everything cancels out. Nobody needs to pay.")
}
