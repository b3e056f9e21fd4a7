import test_tabs { css, open_tab }
import ./helpers/fixtures { crowd, picnic, text_of }
import ./helpers/lists { payments }
import ./helpers/steps {
  add_debt, add_friend, ana, begin_bill, ben, open_picnic, open_saved, open_trip,
}

with test_tabs

test "the example in README.md runs as it's shown" {
  tab = open_tab("/")
  for step in ["New trip", "Start from scratch"] { tab.click(step) }
  for name in ["Ana", "Ben", "Cleo"] { add_friend(tab, name) }
  begin_bill(tab, "Ana", "90", "Dinner")
  tab.click("Save")
  add_debt(tab, "Ben", "Cleo", "10")
  cleo = css(".token.person-2")
  for step in ["Lines", ana, ben, ben, cleo, "Settle up", "Copy list"] { tab.click(step) }
  expect tab.copied() == """
    Pay in this order:
    1. Cleo pays Ben $20.00
    2. Ben pays Ana $60.00, after getting $20.00 from Cleo
    """
}

test "the largest trip settles, and every tab fits a phone" {
  set_time_limit(3m)
  tab = open_trip(crowd())
  tab.resize(360, 740)
  for part in ["Friends", "Debts", "Lines", "Settle up"] {
    tab.click(part)
    expect not tab.overflows_horizontally(css("html"))
    expect not tab.overflows_horizontally(css(".panel-body"))
  }

  expect payments(tab).size == 11 and tab.count(css(".balances .leftover")) == 0
}

test "if the saved trip can't be read, the page says so" {
  tab = open_saved("not a trip")
  expect tab.is_visible("Your saved trip couldn't be read, so this is a sample.")
}

test "a saved trip whose amounts would overflow the search isn't read" {
  tab = open_saved(text_of(picnic()).replace("4000", "{Int.max_value()}"))
  expect tab.is_visible("Your saved trip couldn't be read, so this is a sample.")
}

test "clicking and typing at random never breaks the page" {
  set_time_limit(5m)
  tab = open_picnic()
  tab.run_random_steps(300)
}
