import test_tabs { BrowserTab, css }
import ../helpers/fixtures { rome, text_of }
import ../helpers/lists { plan_of, repayments }
import ../helpers/steps { note_part, open_saved, open_trip, remove_and_confirm, tick }

with test_tabs

const as_a_tick = "Ticked off earlier, and drawn as an arrow back"
const as_a_part = "Part of a payment, and drawn as an arrow back"

// Ana has handed over $20 of her $50, and Ben's $30 is ticked.
fn open_rome_partly_paid() -> BrowserTab {
  tab = open_trip(rome())
  note_part(tab, "20")
  tick(tab, "Ben has paid Cleo")
  tab
}

test "a repayment is only forgotten after a question, and the ticks then become repayments" {
  tab = open_rome_partly_paid()
  anas_row = css(".repayment", showing: "Ana paid Cleo")
  for step in ["Debts", anas_row] { tab.click(step) }
  expect tab.texts(css("dialog :is(h2, p)"))
    == ["Forget this payment?", "Only do this if the money never changed hands."]
  tab.click("Cancel")
  expect plan_of(tab)[0] == "Ana pays Cleo $30.00" and tab.is_checked("Ben has paid Cleo")

  for step in ["Debts", anas_row, "Forget it"] { tab.click(step) }
  expect plan_of(tab) == ["Ana pays Cleo $50.00"]
  expect repayments(tab) == ["Ben paid Cleo $30.00"]
  expect tab.texts(css(".repayment small")) == [as_a_tick]
}

test "a part payment keeps its mark when someone else leaves, and still counts as a payment" {
  tab = open_rome_partly_paid()
  remove_and_confirm(tab, "Ben")
  expect plan_of(tab) == ["Ana pays Cleo $30.00"]
  expect repayments(tab) == ["Ana paid Cleo $20.00"]
  expect tab.texts(css(".repayment small")) == [as_a_part]
  for step in ["New trip", "Start from scratch"] { tab.click(step) }
  expect tab.texts(css(".forgotten :is(p, li)"))
    == ["1 payment would be forgotten:", "Ana paid Cleo $20.00"]
}

test "a repayment that was saved with a note of its own shows that note, and keeps it" {
  tab = open_saved(
    text_of(rome()).replace(`"Hotel","is_repayment":false`, `"Cash","is_repayment":true`)
  )
  tick(tab, "Ben has paid Cleo")  // This saves the trip again.
  tab.reload()
  expect repayments(tab) == ["Cleo paid Ana $50.00"]
  expect tab.texts(css(".repayment small")) == ["Cash, and drawn as an arrow back"]
}
