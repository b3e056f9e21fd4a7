import test_tabs { BrowserTab, css, open_tab }
import ../helpers/drawing { names }
import ../helpers/fixtures { rome, text_of }
import ../helpers/lists { entries, payments, repayments }
import ../helpers/steps { ana, ben, copied_link, note_part, open_trip, tick }
import ../rules/links
import ../rules/plan { settle }
import ../rules/samples
import ../rules/trip { Repayment, Trip }

with test_tabs

const usual_advice =
  "This page keeps one trip at a time. To keep yours, cancel and copy its link first."

// What the question says between its title and its usual advice.
fn warning(tab: BrowserTab) -> List<Text> {
  var said = tab.texts(css("dialog form :is(p, li)"))
  expect said.pop() == usual_advice
  said
}

test "an old link says which payment it would forget, and follows another tab's ticks" {
  first = open_trip(rome())
  link = copied_link(first)
  tick(first, "Ana has paid Cleo")
  second = open_tab("/")
  second.click("Settle up")
  (tab, other) = each((first, second), (second, first))
  tab.visit(link)
  expect tab.texts(css("dialog h2")) == ["Replace your trip with “Rome”?"]
  expect warning(tab) == ["1 payment would be forgotten:", "Ana paid Cleo $50.00"]
  tab.click("Cancel")
  expect tab.is_checked("Ana has paid Cleo")

  tab.visit(link)
  other.click("Ben has paid Cleo")
  expect warning(tab)
    == ["2 payments would be forgotten:", "Ana paid Cleo $50.00", "Ben paid Cleo $30.00"]
  tab.click("Replace")
  expect payments(tab).size == 2 and tab.count(css(".payment :checked")) == 0
}

test "equal payments are matched one for one, and three at most are listed" {
  tab = open_trip(rome())
  note_part(tab, "20")
  link = copied_link(tab)
  note_part(tab, "20")
  tab.click("Ben has paid Cleo")
  tab.visit(link)
  (anas, bens) = ("Ana paid Cleo $20.00", "Ben paid Cleo $30.00")
  expect warning(tab) == ["2 payments would be forgotten:", anas, bens]
  tab.click("Cancel")

  for amount in ["1", "2"] { note_part(tab, amount) }
  tab.visit(link)
  expect warning(tab)
    == ["4 payments would be forgotten, including:", anas, bens, "Ana paid Cleo $1.00"]
  for step in ["Cancel", "New trip", "Start from scratch"] { tab.click(step) }
  expect warning(tab) == ["5 payments would be forgotten, including:", anas, anas, bens]
}

test "a tick that has become a repayment isn't forgotten" {
  tab = open_trip(rome())
  tick(tab, "Ana has paid Cleo")
  link = copied_link(tab)
  tab.click("Debts")
  for friend in [ben, ana] { tab.click(friend) }
  tab.type("Amount", "5")
  tab.click("Save")
  expect tab.count(css(".repayment")) == 1
  tab.visit(link)
  expect warning(tab) == []
}

test "a payment is matched by its names, whatever their case or order and the trip's currency" {
  tab = open_trip(rome())
  for box in ["Ana has paid Cleo", "Ben has paid Cleo"] { tick(tab, box) }
  debts = [("Cleo", "Ben", 3000, "This arrow is a debt, and not Ben's repayment")]
  var other = samples.build("", :euro, ["Cleo", "Ben", "ANA"], debts, [])
  other.add_entry(:repayment(Repayment { payment: Arrow(2, 0, 5000) }))
  tab.visit("/#trip={links.pack(other)}")
  expect warning(tab) == ["1 payment would be forgotten:", "Ben paid Cleo $30.00"]
}

// A tab that was frozen misses what other tabs have saved.
test "a tick that this tab never heard of is counted before anything is replaced" {
  tab = open_trip(each(rome(), samples.ski_cabin()))
  tab.store(:local, "trip", text_of(rome_after([:tick(0)])), is_heard: false)
  for step in ["New trip", "Start from scratch"] { tab.click(step) }
  expect warning(tab) == ["1 payment would be forgotten:", "Ana paid Cleo $50.00"]

  tab.store(:local, "trip", text_of(rome_after([:tick(0), :tick(0)])), is_heard: false)
  tab.click("Replace")
  expect warning(tab)[0] == "2 payments would be forgotten:" and names(tab) == "Ana Ben Cleo"
  tab.click("Replace")
  expect names(tab) == ""
}

test "a tick that couldn't be saved is counted too, and Cancel keeps it" {
  tab = open_trip(rome())
  link = copied_link(tab)
  tab.set_storage_full(true)
  tick(tab, "Ana has paid Cleo")
  tab.visit(link)
  expect warning(tab) == ["1 payment would be forgotten:", "Ana paid Cleo $50.00"]
  tab.click("Cancel")
  expect tab.is_checked("Ana has paid Cleo")
}

// Swapping two names parts them from their numbers, and redrawing the lines makes ticks repayments.
type Step = tick(place: u8) | part(place: u8, is_larger: Bool) | swap_names | redraw_lines
type Session = List<Step> where it.size <= 6
type Route = link(theirs: Session) | scratch | sample

fn rome_after(session: [Step]) -> Trip {
  var trip = rome()
  for step in session {
    agreed = settle(trip.arrows(), trip.lines)
    due = agreed.payments.filter(payment => not trip.paid.has(payment))
    match step {
      :tick(place) => if not due.is_empty() { trip.toggle_paid(agreed, due[place % due.size]) }
      :part(place, is_larger) => if not due.is_empty() {
        payment = due[place % due.size]
        trip.pay_part(agreed, payment, min(if is_larger { 3000 } else { 1000 }, payment.cents))
      }
      :swap_names => for (person, name) in [(0, "X"), (1, trip.name(0)), (0, trip.name(1))] {
        trip.rename(person, name)
      }
      :redraw_lines => for are_drawn in [false, true] { trip.set_all_lines(are_drawn) }
    }
  }

  trip
}

// The repayments and the ticked payments that the page shows.
fn shown_as_paid(tab: BrowserTab) -> List<Text> {
  repaid = repayments(tab)
  tab.click("Settle up")
  repaid + entries(tab, ".payment:has(:checked)").map(row => row.replace(" pays ", " paid "))
}

test "however a trip is replaced, the question counts just the payments that then go" (
  shared: Session,
  mine: Session,
  route: Route,
) {
  set_time_limit(3m)
  tab = open_trip(rome_after(shared + mine))
  var lost = shown_as_paid(tab)
  match route {
    :link(theirs) => tab.visit("/#trip={links.pack(rome_after(shared + theirs))}")
    :scratch => for step in ["New trip", "Start from scratch"] { tab.click(step) }
    :sample => for step in ["New trip", "Sample: a group that can't settle"] { tab.click(step) }
  }

  is_asked = tab.is_visible("Replace")
  said = if is_asked { warning(tab) } else { [] }
  if is_asked { tab.click("Replace") }
  for kept in shown_as_paid(tab) {
    if lost.find(kept) is some(at) { _ = lost.remove(at) }
  }

  expect said.is_empty() == lost.is_empty()
  if lost.is_empty() { return }
  expect said[0].starts_with("{lost.size} payment") and said.size == 1 + min(lost.size, 3)
  for row in said[1..] {
    expect said.count(it => it == row) <= lost.count(it => it == row)
  }
}
