import test_tabs { BrowserTab, css }
import ../helpers/steps { open_trip, tick }
import ../rules/samples

with test_tabs

type Growth = new_debt | larger_debt | bill | tick

fn grow_by_five_dollars(tab: BrowserTab, growth: Growth) {
  match growth {
    :new_debt => enter(tab, "Add a debt", "5")
    :larger_debt => enter(tab, css(".debt", showing: "Tea"), "10")
    :bill => enter(tab, "Split a bill", "7.50")
    :tick => tick(tab, "Ben has paid Cy")
  }
}

fn enter(tab: BrowserTab, form: Str, amount: Str) {
  tab.click(form)
  tab.type("Amount", amount)
  tab.click("Save")
}

fn open_with_room_for(cents: Int) -> BrowserTab {
  owed = [("Ana", "Cy", 50_000_000_000_000 - 500 - cents, ""), ("Ben", "Cy", 500, "Tea")]
  open_trip(samples.build("", :dollar, ["Ana", "Ben", "Cy"], owed, [("Ben", "Cy")]))
}

test "any change may fill a trip to its limit" {
  tab = open_with_room_for(500)
  grow_by_five_dollars(tab, each(Growth.all))
  expect not tab.is_disabled("Undo") and tab.count(css(".toast")) == 0
}

test "a change that's a cent over the limit is refused, with the reason" {
  tab = open_with_room_for(499)
  grow_by_five_dollars(tab, each(Growth.all))
  expect tab.is_disabled("Undo") and tab.has_text(css(".toast"), "500 billion")
  expect tab.count(css(".payment :checked")) == 0
}
