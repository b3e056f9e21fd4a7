// What a person does on the page.
import test_tabs { BrowserTab, css, open_tab }
import ../rules/trip { Trip }
import ./fixtures { picnic, text_of }

pub fn open_picnic() -> BrowserTab { open_trip(picnic()) }

pub fn open_trip(trip: Trip) -> BrowserTab { open_saved(text_of(trip)) }

pub fn open_saved(text: Str) -> BrowserTab {
  tab = open_tab("/")
  tab.store(:local, "trip", text)
  tab.reload()
  tab
}

// Opens the form for a new bill, and fills in the top of it.
pub fn begin_bill(tab: BrowserTab, payer: Str, total: Str, note: Str = "") {
  for step in ["Debts", "Split a bill"] { tab.click(step) }
  tab.type("Who paid", payer)
  tab.type("Amount", total)
  tab.type("What for", note)
}

// Shares the bill by "parts" or by "amount", with a figure for each friend in turn.
pub fn share_by(tab: BrowserTab, unit: Str, figures: Str) {
  tab.click(if unit == "parts" { "By parts" } else { "By amounts" })
  sharers = tab.texts(css(".sharer .name"))
  for at, figure in figures.words().list() { tab.type("{sharers[at]}'s {unit}", figure) }
}

pub fn note_part(tab: BrowserTab, amount: Str, button: Str = "Part paid by Ana to Cleo") {
  for step in ["Settle up", button] { tab.click(step) }
  tab.type("Amount handed over", amount)
  tab.click("Save")
  expect tab.count(css("dialog")) == 0
}

// Gives an address that a tab can visit.
pub fn copied_link(tab: BrowserTab) -> Text {
  tab.click("Copy link")
  link = tab.copied() else panic("nothing was copied")
  "/#{link.cut('#').1 else ""}"
}
