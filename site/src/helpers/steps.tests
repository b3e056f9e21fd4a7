// What a person does on the page.
import test_tabs { BrowserTab, css, open_blank_tab, role }
import ../rules/trip { Trip }
import ./fixtures { picnic, text_of }

// The picnic's friends on the board. Ana is the first on the samples' boards too.
pub const ana = css(".token.person-0")
pub const ben = css(".token.person-1")
pub const cy = css(".token.person-2")
pub const dee = css(".token.person-3")

pub fn open_picnic() -> BrowserTab { open_trip(picnic()) }

pub fn open_trip(trip: Trip) -> BrowserTab { open_saved(text_of(trip)) }

pub fn open_plan(trip: Trip) -> BrowserTab {
  tab = open_trip(trip)
  tab.click("Settle up")
  tab
}

pub fn open_in_language(trip: Trip, language: Str) -> BrowserTab {
  tab = open_blank_tab()
  tab.set_language(language)
  visit_with_saved(tab, text_of(trip))
  tab
}

pub fn open_saved(text: Str) -> BrowserTab {
  tab = open_blank_tab()
  visit_with_saved(tab, text)
  tab
}

// For a blank tab whose device has been set up. Storing the text first saves drawing the sample.
pub fn visit_with_saved(tab: BrowserTab, text: Str) {
  tab.store(:local, "trip", text)
  tab.visit("/")
}

// Friends has to be open.
pub fn add_friend(tab: BrowserTab, name: Str) {
  tab.type("New friend's name", name)
  tab.press("enter")
}

pub fn ask_to_remove(tab: BrowserTab, name: Str) {
  tab.click("Friends")
  tab.click("Remove {name}")
}

pub fn remove_and_confirm(tab: BrowserTab, name: Str) {
  ask_to_remove(tab, name)
  tab.click(role(:button, "Remove"))
}

pub fn add_debt(tab: BrowserTab, debtor: Str, creditor: Str, amount: Str) {
  for step in ["Debts", "Add a debt"] { tab.click(step) }
  tab.type("Who owes", debtor)
  tab.type("To whom", creditor)
  tab.type("Amount", amount)
  tab.click("Save")
}

// Opens the form for a new bill, and fills in the top of it.
pub fn begin_bill(tab: BrowserTab, payer: Str, total: Str, note: Str = "") {
  for step in ["Debts", "Split a bill"] { tab.click(step) }
  tab.type("Who paid", payer)
  tab.type("Amount", total)
  tab.type("What for", note)
}

// Shares the bill by "parts" or by "amount", with a figure for each friend in turn.
pub fn share_by(tab: BrowserTab, unit: Str, figures: Str) {
  tab.click(if unit == "parts" { "By parts" } else { "By amounts" })
  sharers = tab.texts(css(".sharer .name"))
  for at, figure in figures.words().list() { tab.type("{sharers[at]}'s {unit}", figure) }
}

pub fn tick(tab: BrowserTab, box: Str) {
  tab.click("Settle up")
  tab.click(box)
}

pub fn note_part(tab: BrowserTab, amount: Str, button: Str = "Part paid by Ana to Cleo") {
  for step in ["Settle up", button] { tab.click(step) }
  tab.type("Amount handed over", amount)
  tab.click("Save")
  expect tab.count(css("dialog")) == 0
}

// Gives an address that a tab can visit.
pub fn copied_link(tab: BrowserTab) -> Text {
  tab.click("Copy link")
  link = tab.copied() else panic("nothing was copied")
  "/#{link.cut('#').1 else ""}"
}
