import test_tabs { BrowserTab, css, open_blank_tab, open_tab, wait }
import ../helpers/fixtures { OneOfFive, all_joined, picnic, rome, text_of }
import ../helpers/lists { entries, payments, plan_of, repayments }
import ../helpers/steps {
  ask_to_remove, begin_bill, copied_link, note_part, open_in_language, open_plan, open_trip,
  visit_with_saved,
}
import ../rules/arrow { Arrow }
import ../rules/lines { Line }
import ../rules/samples
import ../rules/trip { Debt, Trip }

with test_tabs

const field = "Amount handed over"
const anas_button = "Part paid by Ana to Cleo"

test "a part payment is a repayment that doesn't swell the total, and one Undo takes it back" {
  tab = open_plan(rome())
  note_part(tab, "20")
  expect payments(tab) == ["Ana pays Cleo $30.00", "Ben pays Cleo $30.00"]
  expect repayments(tab) == ["Ana paid Cleo $20.00"] and tab.is_visible("2 debts, $80.00")
  tab.click("Friends")
  expect tab.texts(css(".standing")) == ["owes $30.00", "owes $30.00", "is owed $60.00"]
  tab.click("Undo")
  expect plan_of(tab) == ["Ana pays Cleo $50.00", "Ben pays Cleo $30.00"] and repayments(tab) == []
}

test "two parts outlast a reload and a link, and one can be forgotten" {
  tab = open_plan(rome())
  for amount in ["20", "12.50"] { note_part(tab, amount) }
  expect payments(tab)[0] == "Ana pays Cleo $17.50"
  friend = open_tab(copied_link(tab), browser: "phone")
  tab.reload()
  for reader in [tab, friend] {
    expect plan_of(reader) == ["Ana pays Cleo $17.50", "Ben pays Cleo $30.00"]
    expect repayments(reader) == ["Ana paid Cleo $12.50", "Ana paid Cleo $20.00"]
  }

  for step in [css(".repayment", showing: "$20.00"), "Forget it"] { tab.click(step) }
  expect plan_of(tab) == ["Ana pays Cleo $37.50", "Ben pays Cleo $30.00"]
}

test "only an amount from a cent to the payment is saved, and leaving the form changes nothing" {
  tab = open_plan(rome())
  saved = tab.stored(:local, "trip")
  tab.click(anas_button)
  expect tab.texts(css("dialog p")) == ["Ana pays Cleo $50.00"] and tab.is_focused(field)
  for typed in ["", "0", "-4", "1.005", "lots", "9".repeat(30), "50.01", "10000000.01"] {
    tab.type(field, typed)
    tab.press("enter")
    expect tab.is_visible("From 0.01 to 50.00")
    if typed.ends_with(".01") {
      expect tab.is_visible("The most is $50.00.") and tab.is_disabled("Save")
    }
  }

  tab.type(field, "20")
  if each(true, false) { tab.press("escape") } else { tab.click("Cancel") }
  expect tab.count(css("dialog")) == 0 and not tab.is_checked("Ana has paid Cleo")
  expect tab.stored(:local, "trip") == saved and tab.is_disabled("Undo")
  note_part(tab, "49.99")
  expect payments(tab) == ["Ana pays Cleo $0.01", "Ben pays Cleo $30.00"]
}

test "a part makes the ticks repayments, and the whole amount only ticks its row" {
  tab = open_plan(rome())
  expect tab.texts(css(".part-paid")) == ["Part paid", "Part paid"]
  tab.click("Ben has paid Cleo")
  expect tab.count(css(".part-paid")) == 1
  note_part(tab, "20")
  expect payments(tab) == ["Ana pays Cleo $30.00"]
  expect repayments(tab) == ["Ana paid Cleo $20.00", "Ben paid Cleo $30.00"]
  expect tab.texts(css(".repayment small")) == [
    "Part of a payment, and drawn as an arrow back",
    "Ticked off earlier, and drawn as an arrow back",
  ]

  tab.click("Undo")
  expect plan_of(tab) == ["Ana pays Cleo $50.00", "Ben pays Cleo $30.00"]
  expect tab.is_checked("Ben has paid Cleo") and not tab.is_checked("Ana has paid Cleo")
  note_part(tab, "50")
  expect tab.is_checked("Ben has paid Cleo") and tab.is_checked("Ana has paid Cleo")
  expect tab.is_visible("All paid. Everyone is square!") and repayments(tab) == []
  tab.click("Undo")
  expect plan_of(tab).size == 2 and tab.is_visible("1 of 2 paid.")
}

test "a part payment leaves another friend's left-over as it was" {
  tab = open_plan(rome([("Ana", "Cleo")]))
  note_part(tab, "20")
  expect payments(tab) == ["Ana pays Cleo $30.00"]
  tab.click("Copy list")
  expect (tab.copied() else "").ends_with("Ben still owes Cleo $30.00, with no way to pay yet.")
}

test "part of a bill's share still counts once the bill is deleted" {
  tab = open_trip(all_joined("Ana Ben Cleo"))
  begin_bill(tab, "Ana", "90")
  tab.click("Save")
  note_part(tab, "10", button: "Part paid by Ben to Ana")
  expect payments(tab) == ["Ben pays Ana $20.00", "Cleo pays Ana $30.00"]
  ask_to_remove(tab, "Ben")
  expect tab.has_text(css(".toast"), "Ben still owes $20.00, and can't be removed.")
  for step in ["Debts", css(".bill"), "Delete"] { tab.click(step) }
  expect plan_of(tab) == ["Ana pays Ben $10.00"]
}

test "a go-between can't pay a part until all of their own money has come" {
  tab = open_plan(picnic())
  expect tab.is_disabled("Part paid by Dee to Ben")
  note_part(tab, "10", button: "Part paid by Ana to Dee")
  expect payments(tab) == ["Ana pays Dee $20.00", "Dee pays Ben $20.00", "Dee pays Cy $15.25"]
  expect tab.is_disabled("Part paid by Dee to Ben")
  tab.click("Ana has paid Dee")
  note_part(tab, "5", button: "Part paid by Dee to Ben")
  expect payments(tab) == ["Dee pays Ben $15.00", "Dee pays Cy $15.25"]
}

test "part of a payment that's too large to type is still in the usual range" {
  debts = List.filled(2, ("Ana", "Cleo", 1_000_000_000, ""))
  tab = open_plan(samples.build("", :dollar, ["Ana", "Cleo"], debts, [("Ana", "Cleo")]))
  tab.click(anas_button)
  tab.type(field, "10000000.01")
  expect tab.is_visible("The most is $10,000,000.00.") and tab.is_disabled("Save")
  tab.type(field, "10000000")
  tab.click("Save")
  expect payments(tab) == ["Ana pays Cleo $10,000,000.00"]
}

test "a part takes a decimal comma where other amounts do" {
  tab = open_in_language(rome(), "de")
  note_part(tab, each("12,50", "12.50"))
  expect payments(tab)[0] == "Ana pays Cleo $37.50"
}

type Meanwhile = tick | untick | same_part | new_line | new_amount

test "the form closes if another tab changes the payments or their ticks" {
  meanwhile = each(Meanwhile.all)
  tab = open_plan(
    rome(
      if meanwhile == :new_line { [("Ana", "Cleo")] } else { [("Ana", "Cleo"), ("Ben", "Cleo")] }
    )
  )
  if meanwhile == :untick { tab.click("Ben has paid Cleo") }
  other = open_tab("/")
  other.click("Settle up")
  tab.click(anas_button)
  tab.type(field, "20")
  expect tab.count(css("dialog")) == 1
  match meanwhile {
    :tick | :untick => other.click("Ben has paid Cleo")
    :same_part => note_part(other, "20")
    :new_line => other.click("Join Ben and Cleo")
    :new_amount => tab.store(:local, "trip", text_of(rome()).replace("3000", "3100"))
  }

  expect tab.count(css("dialog")) == 0
  expect repayments(tab).size == if meanwhile == :same_part { 1 } else { 0 }
}

test "the form outlasts another tab's change that leaves the payments alone, and keeps that change" {
  tab = open_plan(rome())
  tab.click(anas_button)
  tab.type(field, "20")
  tab.store(
    :local,
    "trip",
    text_of(rome([("Ana", "Cleo"), ("Ben", "Cleo")])).replace("Hotel", "Inn"),
  )
  tab.click("Save")
  expect repayments(tab) == ["Ana paid Cleo $20.00"] and tab.is_visible("Inn")
}

test "the focus stays in the list when the whole amount takes the button away" {
  tab = open_plan(rome())
  note_part(tab, "20")
  expect tab.is_focused(anas_button)
  note_part(tab, "30")
  expect tab.is_focused(css("ol.rows"))
}

fn open_on_phone(trip: Trip) -> BrowserTab {
  tab = open_blank_tab()
  if each(true, false) { tab.add_touch_screen() }
  tab.resize(390, 800)
  visit_with_saved(tab, text_of(trip))
  tab.click("Settle up")
  tab
}

// Nothing scrolls sideways, and nothing in the list is off the screen or on top of something else.
fn expect_readable(tab: BrowserTab) {
  expect not tab.overflows_horizontally(css("html, .panel-body, .payment, .what, dialog, form"))
  pieces = tab.bounding_boxes(css(".payment .what, .payment input, .part-paid"))
  for at, piece in pieces {
    expect piece.x >= 0.0 and piece.x + piece.width <= 390.0
    expect pieces[..at].all(other => not other.overlaps(piece))
  }

  // An amount's box ends with the room for its button, and 20 pixels are enough for its figures.
  amounts = tab.bounding_boxes(css(".payment .amount"))
  for at, button in tab.bounding_boxes(css(".part-paid")) {
    expect button.y >= amounts[at].y + 20.0
    expect button.y + button.height <= amounts[at].y + amounts[at].height
  }
}

test "a part payment can be noted on a phone, and a tick moves no row" {
  set_time_limit(2m)
  tab = open_on_phone(rome())
  expect_readable(tab)
  tab.click(anas_button)
  tab.type(field, "20")
  expect_readable(tab)
  tab.click("Save")
  expect_readable(tab)
  expect payments(tab) == ["Ana pays Cleo $30.00", "Ben pays Cleo $30.00"]
  height = tab.bounding_box(css("ol.rows")).height
  tab.click("Ana has paid Cleo")
  expect tab.bounding_box(css("ol.rows")).height == height
  expect repayments(tab) == ["Ana paid Cleo $20.00"]
  expect not tab.overflows_horizontally(css("html, .panel-body"))
}

test "the longest names and the largest amount fit a phone, in the list and in the form" {
  set_time_limit(2m)
  (from, to) = ("W".repeat(24), "M".repeat(24))
  tab = open_on_phone(
    samples.build("", :franc, [from, to], [(from, to, 1_000_000_000, "")], [(from, to)])
  )
  tab.click(css(".part-paid"))
  expect_readable(tab)
}

const notice =
  "The remaining payments have changed. If you've sent the list to a chat, send it again."

// Elif is joined to nobody, so either Ana or Ben will be left waiting for her.
fn without_elif() -> Trip {
  debts = [("Dev", "Cleo", 3000, ""), ("Elif", "Ana", 3000, ""), ("Cleo", "Ben", 2000, "")]
  var trip = samples.build("", :dollar, ["Ana", "Ben", "Cleo", "Dev", "Elif"], debts, [])
  for line in trip.possible_lines().filter(it => not it.touches(4)) { trip.set_line(line, true) }
  trip
}

test "a part that changes who pays whom says so in view, until Undo takes it back" {
  set_time_limit(2m)
  tab = open_plan(without_elif())
  width = each(1280, 390)
  tab.resize(width, 800)
  expect payments(tab) == ["Dev pays Ana $30.00"]
  note_part(tab, "10", button: "Part paid by Dev to Ana")
  expect payments(tab) == ["Dev pays Ben $20.00"] and tab.is_visible(notice)
  wait(1m)
  box = tab.bounding_box(css("*", text: notice))
  expect box.x >= 0.0 and box.x + box.width <= F64(width)
  expect box.y >= 0.0 and box.y + box.height <= 800.0
  tab.click("Undo")
  expect payments(tab) == ["Dev pays Ana $30.00"] and not tab.is_visible(notice)
}

type Ending = ok | dismiss | tick | other_tab

test "the notice stays in each part of the page, until it's dismissed or the trip changes" {
  tab = open_plan(without_elif())
  note_part(tab, "10", button: "Part paid by Dev to Ana")
  for step in ["Friends", "Settle up", "Copy list", "Copy list", "Copy list", "Copy link"] {
    tab.click(step)
  }

  wait(1h)
  expect tab.is_visible(notice)
  match each(Ending.all) {
    :ok => tab.click("OK")
    :dismiss => tab.click("Dismiss")
    :tick => tab.click("Dev has paid Ben")
    :other_tab => tab.store(:local, "trip", text_of(rome()))
  }

  expect not tab.is_visible(notice)
}

test "the whole amount takes the notice away, and Undo doesn't bring it back" {
  tab = open_plan(without_elif())
  note_part(tab, "10", button: "Part paid by Dev to Ana")
  expect tab.is_visible(notice)
  note_part(tab, "20", button: "Part paid by Dev to Ben")
  expect tab.is_checked("Dev has paid Ben") and not tab.is_visible(notice)
  tab.click("Undo")
  expect not tab.is_checked("Dev has paid Ben") and not tab.is_visible(notice)
}

test "a part that's refused for the trip's limit brings no notice" {
  debts = [("Ana", "Cleo", 50_000_000_000_000, "")]
  tab = open_plan(samples.build("", :dollar, ["Ana", "Cleo"], debts, [("Ana", "Cleo")]))
  note_part(tab, "10")
  expect tab.has_text(css(".toast"), "500 billion") and not tab.is_visible(notice)
}

test "there's no notice when the list is the old one, less what was paid" {
  beside_a_tick = open_plan(rome())
  beside_a_tick.click("Ben has paid Cleo")
  note_part(beside_a_tick, "20")
  expect payments(beside_a_tick) == ["Ana pays Cleo $30.00"]
    and not beside_a_tick.is_visible(notice)

  whole = open_plan(rome())
  note_part(whole, "50")
  expect whole.is_checked("Ana has paid Cleo") and not whole.is_visible(notice)

  (debts, lines) = ([("Ana", "Cleo", 5000, "")], [("Ana", "Ben"), ("Ben", "Cleo")])
  by_way_of_ben = open_plan(samples.build("", :dollar, ["Ana", "Ben", "Cleo"], debts, lines))
  note_part(by_way_of_ben, "20", button: "Part paid by Ana to Ben")
  expect payments(by_way_of_ben) == ["Ana pays Ben $30.00", "Ben pays Cleo $50.00"]
  expect not by_way_of_ben.is_visible(notice)
}

data Pair { from: OneOfFive, to: OneOfFive } where from != to
type Variation = owe_ten(Pair) | flip_line(Pair)
type Variations = List<Variation> where it.size <= 5

fn varied(take trip: Trip, variations: [Variation]) -> Trip {
  for variation in variations {
    match variation {
      :owe_ten(pair) => trip.add_entry(:debt(Debt { arrow: Arrow(pair.from, pair.to, 1000) }))
      :flip_line(pair) => {
        line = Line(pair.from, pair.to)
        trip.set_line(line, not trip.lines.has(line))
      }
    }
  }

  trip
}

fn unticked(tab: BrowserTab) -> List<Text> { entries(tab, ".payment:not(:has(:checked))") }

// Every amount is in tens, so some of these parts are whole payments, which tick their rows.
test "after any part, the notice shows exactly when the list isn't the old one less that part" (
  variations: Variations,
  picks: [u8; 3],
) {
  set_time_limit(3m)
  tab = open_trip(varied(without_elif(), variations))
  for pick in picks {
    tab.click("Settle up")
    due = entries(tab, ".payment:has(input:enabled:not(:checked))")
    if due.is_empty() { return }
    row = due[pick % due.size]
    [payer, _, payee, amount] = row.words().list() else panic("it isn't a payment")
    left = (amount[1..].cut('.').0.to_int() else panic("it isn't an amount")) - 10
    var expected = unticked(tab).filter(other => other != row)
    if left > 0 { expected.push("{payer} pays {payee} ${left}.00") }

    note_part(tab, "10", button: "Part paid by {payer} to {payee}")
    expect tab.is_visible(notice) == (unticked(tab).sorted() != expected.sorted())
  }
}
