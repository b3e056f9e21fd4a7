// Reads the page's lists back, so that tests see what a person would.
import test_tabs { BrowserTab, css }

pub fn plan_of(tab: BrowserTab) -> List<Text> {
  tab.click("Settle up")
  payments(tab)
}

pub fn repayments(tab: BrowserTab) -> List<Text> {
  tab.click("Debts")
  entries(tab, ".repayment")
}

pub fn payments(tab: BrowserTab) -> List<Text> { entries(tab, ".payment") }

// The rows of a list, such as "Ana pays Ben $5.00".
pub fn entries(tab: BrowserTab, row: Str) -> List<Text> {
  (people, amounts) = (tab.texts(css("{row} .what > span")), tab.texts(css("{row} .amount")))
  List.filled_by(people.size, at => "{people[at]} {amounts[at]}")
}

// The bills' rows, such as "Taxi, paid by Ana | Evenly: Ana and Ben | $5.00".
pub fn bills(tab: BrowserTab) -> List<Text> {
  var rows = List<Text>()
  for row in tab.texts(css(".bill .what > *, .bill .amount")).chunks(3) {
    rows.push(row.join(" | "))
  }

  rows
}

pub fn shares(tab: BrowserTab) -> Text { tab.texts(css(".sharer .amount")).join(" ") }
