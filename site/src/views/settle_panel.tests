import test_tabs { BrowserTab, css, open_tab }
import ../helpers/drawing { arrows }
import ../helpers/fixtures { picnic, picnic_ticked }
import ../helpers/lists { entries, payments }
import ../helpers/steps { ana, open_plan, open_saved, open_trip, tick }
import ../rules/arrow { Arrow }
import ../rules/samples
import ../rules/trip { Trip }

with test_tabs

test "payments are listed in order, and the go-between's say what they wait for" {
  tab = open_plan(picnic())
  expect payments(tab) == ["Ana pays Dee $30.00", "Dee pays Ben $20.00", "Dee pays Cy $15.25"]
  expect tab.texts(css(".turn")) == ["1", "2", "3"]
  expect tab.texts(css(".payment small"))
    == List.filled(2, "Go-between, after getting $30.00 from Ana")
  expect tab.count(css(".stuck")) == 0
  expect tab.texts(css(".balances td")).join(" ")
    == "Ana −$30 $30 $0 even Ben +$20 $0 $20 even "
      + "Cy +$15.25 $0 $15.25 even Dee −$5.25 $35.25 $30 even"
}

test "each group that can't settle is named with its amount, and still pays what it can" {
  tab = open_plan(picnic([("Cy", "Dee")]))
  expect tab.texts(css(".stuck li")) == [
    "Ana will still owe $30.00.",
    "Ben will still be owed $20.00.",
    "Cy and Dee together will still be owed $10.00.",
  ]
  expect payments(tab) == ["Dee pays Cy $5.25"]
  expect tab.texts(css(".balances .leftover")) == ["−$30", "+$20", "+$10"]
}

test "a trip with nothing to pay says why" {
  expect open_plan(Trip()).is_visible("There's nothing to settle until someone owes something.")
  even =
    samples.build("", :euro, ["Ana", "Ben"], [("Ana", "Ben", 5, ""), ("Ben", "Ana", 5, "")], [])
  expect open_plan(even).is_visible("Everything cancels out. Nobody needs to pay.")
}

test "a go-between's payments can only be ticked once their money has come" {
  tab = open_plan(picnic())
  expect tab.is_disabled("Dee has paid Ben")
  tab.click("Ana has paid Dee")
  tab.click("Dee has paid Ben")
  expect tab.is_disabled("Ana has paid Dee") and tab.is_visible("2 of 3 paid.")
  tab.reload()
  tick(tab, "Dee has paid Ben")  // This unticks it.
  expect tab.is_checked("Ana has paid Dee") and not tab.is_checked("Dee has paid Ben")
  tab.hover("Replay")  // While the pointer is on a payment, the board labels only that one.
  expect tab.texts(css(".tag.paid")) == ["✓ $30"]
  tab.click("Dee has paid Ben")
  tab.click("Dee has paid Cy")
  expect tab.is_visible("All paid. Everyone is square!")
}

test "nobody is called square while money is left over" {
  tab = open_plan(picnic([("Cy", "Dee")]))
  tab.click("Dee has paid Cy")
  expect tab.is_visible("All paid, apart from what's left over.")
}

test "if the plan changes halfway, nobody pays twice and a go-between passes on what they hold" {
  tab = open_plan(picnic())
  tab.click("Ana has paid Dee")
  tab.click("Lines")
  tab.click("Join everyone")
  tab.click("Settle up")
  expect payments(tab) == ["Dee pays Ben $20.00", "Dee pays Cy $15.25"]
  expect tab.is_visible("4 debts and 1 repayment become 2 payments.")

  tab.click("Debts")
  expect entries(tab, ".repayment") == ["Ana paid Dee $30.00"] and tab.is_visible("4 debts, $75.25")
  tab.click(css(".repayment"))
  tab.click("Forget it")
  tab.click("Settle up")
  expect tab.texts(css(".token small"))[0] == "−$30"
}

test "a saved tick that isn't one of the payments counts as a repayment" {
  tab = open_saved(picnic_ticked([Arrow(0, 3, 2000)]))
  expect entries(tab, ".repayment") == ["Ana paid Dee $20.00"]
  tab.click("Settle up")
  expect payments(tab) == ["Ana pays Dee $10.00", "Dee pays Ben $20.00", "Dee pays Cy $15.25"]
  expect tab.texts(css(".balances td"))[..5].join(" ") == "Ana −$10 $10 $0 even"
}

test "if another tab replaces the trip during the question, nobody else's payment is forgotten" {
  text = picnic_ticked([Arrow(0, 3, 2000)])
  tab = open_saved(text)
  tab.click(css(".repayment"))
  tab.store(:local, "trip", text.replace("Ana", "Ines").replace("Dee", "Lars"))
  tab.click("Forget it")
  expect entries(tab, ".repayment") == ["Ines paid Lars $20.00"]
  expect tab.has_text(css(".toast"), "nothing was forgotten")
}

test "two tabs take turns to tick, and neither loses the other's" {
  tab = open_plan(picnic())
  other = open_tab("/")
  other.click("Settle up")
  tab.click("Ana has paid Dee")
  other.click("Dee has paid Ben")
  tab.click("Dee has paid Cy")
  expect other.is_visible("All paid. Everyone is square!")
}

test "the total left over, its arrows and the suggested lines all agree" {
  tab = open_plan(picnic([]))
  expect tab.is_visible("$0.00 changes hands, and $35.25 has no line to travel on.")
  expect arrows(tab, ".leftover") == ["Ana→Ben", "Ana→Cy", "Dee→Cy"]
  expect tab.texts(css(".tag.leftover")).sorted()
    == ["$10 left over", "$20 left over", "$5.25 left over"]
  expect tab.texts(css(".stuck .actions button"))
    == ["Join Ana and Ben", "Join Dee and Cy", "Join Ana and Cy"]
  tab.click("Lines")
  expect tab.is_visible("With these lines, $35.25 is left over.")
}

test "a tick that couldn't be saved stays on the screen, and is saved with the next" {
  tab = open_plan(picnic())
  tab.set_storage_full(true)
  tab.click("Ana has paid Dee")
  tab.set_storage_full(false)
  tab.click("Dee has paid Ben")
  tab.reload()
  tab.click("Settle up")
  expect tab.is_visible("2 of 3 paid.")
}

// Eli's money could go through either Ben or Cy, so a new search might choose the other.
test "correcting a debt's note leaves the list and its ticks as they were" {
  debts = [("Ana", "Ben", 500, "Wine"), ("Ana", "Cy", 500, ""), ("Ana", "Eli", 500, "")]
  lines = [("Ana", "Dee"), ("Dee", "Ben"), ("Dee", "Cy"), ("Ben", "Eli"), ("Cy", "Eli")]
  tab = open_plan(samples.build("", :dollar, ["Ana", "Ben", "Cy", "Dee", "Eli"], debts, lines))
  agreed = payments(tab)
  tab.click("Ana has paid Dee")
  tab.click("Debts")
  tab.click(css(".debt", showing: "Wine"))
  tab.type("What for", "Port")
  tab.click("Save")
  expect tab.is_visible("Port")
  tab.click("Settle up")
  expect payments(tab) == agreed
  expect tab.is_checked("Ana has paid Dee")
}

// The last of them has no line, and owes $10 to each of the others, who are all joined.
fn stranded(names: Str) -> Trip {
  all = names.words().list()
  (loner, others) = (all[all.size - 1], all[..all.size - 1])
  lines = others.flat_map(a => others.filter(b => a < b).map(b => (a, b)))
  samples.build("", :dollar, all, others.map(other => (loner, other, 1000, "")), lines)
}

// A button is 32 pixels high, and a second line of text makes it higher.
fn expect_one_line_each(tab: BrowserTab, buttons: Str) {
  panel = tab.bounding_box(css(".panel"))
  for box in tab.bounding_boxes(buttons) {
    expect box.height <= 32.0
    expect panel.x <= box.x and box.x + box.width <= panel.x + panel.width
  }

  expect not tab.overflows_horizontally(buttons)
}

test "four Join buttons each keep their label on one line" {
  tab = open_plan(stranded("Ana Ben Cleo Dev Elif"))
  expect tab.count(css(".stuck .actions button")) == 4
  for width in [1280, 390] {
    tab.resize(width, 800)
    expect_one_line_each(tab, css(".stuck button"))
  }
}

test "no row of buttons wraps a label that fits the panel, however many there are" {
  set_time_limit(3m)
  all = "Alexandria Bo Christopher Dee Eleanor Fitzgerald-Montgomery Gil Hyun-woo Io Jo Kai Lu"
  tab = open_trip(stranded(all.words().list()[..each(2, 3, 4, 7, 12)].join(" ")))
  for part in ["Debts", "Lines", "Settle up"] {
    tab.click(part)
    for width in [1280, 800, 390] {
      tab.resize(width, 800)
      expect_one_line_each(tab, css(".actions button"))
    }
  }
}

test "a Join button whose label is wider than the panel wraps inside it" {
  tab = open_plan(stranded("{"W".repeat(24)} {"M".repeat(24)}"))
  tab.resize(390, 800)
  expect not tab.overflows_horizontally(css("html, .panel-body, .stuck, .stuck button"))
}

test "Escape clears a friend's highlight" {
  tab = open_plan(stranded("Ana Ben Cleo Dev Elif"))
  tab.click(ana)
  expect arrows(tab, ".leftover") == ["Elif→Ana"]
  tab.press("escape")
  expect arrows(tab, ".leftover") == ["Elif→Ana", "Elif→Ben", "Elif→Cleo", "Elif→Dev"]
}
