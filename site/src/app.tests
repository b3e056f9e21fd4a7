import test_tabs { css }
import ./helpers/fixtures { crowd, picnic, text_of }
import ./helpers/lists { payments }
import ./helpers/steps { open_picnic, open_saved, open_trip }

with test_tabs

test "the largest trip settles, and every tab fits a phone" {
  set_time_limit(3m)
  tab = open_trip(crowd())
  tab.resize(360, 740)
  for part in ["Friends", "Debts", "Lines", "Settle up"] {
    tab.click(part)
    expect not tab.overflows_horizontally(css("html"))
    expect not tab.overflows_horizontally(css(".panel-body"))
  }

  expect payments(tab).size == 11 and tab.count(css(".left-over")) == 0
}

test "if the saved trip can't be read, the page says so" {
  tab = open_saved("not a trip")
  expect tab.is_visible("Your saved trip couldn't be read, so this is a sample.")
}

test "a saved trip whose amounts would overflow the search isn't read" {
  tab = open_saved(text_of(picnic()).replace("4000", "{Int.max_value()}"))
  expect tab.is_visible("Your saved trip couldn't be read, so this is a sample.")
}

test "clicking and typing at random never breaks the page" {
  set_time_limit(5m)
  tab = open_picnic()
  tab.run_random_steps(300)
}
