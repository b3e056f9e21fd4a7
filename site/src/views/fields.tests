import test_tabs { css, open_blank_tab }
import ../helpers/fixtures { rome }
import ../helpers/steps { open_picnic, open_trip }

with test_tabs

test "a form that refuses an amount shows what's wanted, and saves it once it's corrected" {
  (form, saved) =
    each(("Add a debt", "5 debts, $87.75"), ("Split a bill", "4 debts and 1 bill, $87.75"))
  tab = open_picnic()
  tab.click(form)
  for typed in ["12,50", "0", "20000000"] {
    tab.type("Amount", typed)
    tab.click("Save")
    expect tab.has_text(css("dialog"), "Like 12.50, from 0.01 to 10,000,000")
  }

  tab.type("Amount", "12.50")
  tab.click("Save")
  expect tab.is_visible(saved)
}

test "every field for an amount has an example that it accepts, in any browser's language" {
  set_time_limit(3m)
  tab = open_blank_tab()
  tab.set_language(each("en-US", "en-ZA", "de", "fr", "ar-EG"))
  tab.visit("/")
  for form in ["Add a debt", css(".debt", showing: "Gelato"), "Split a bill"] {
    before = tab.stored(:local, "trip")
    tab.click(form)
    hint = tab.attribute("Amount", "aria-describedby") else panic("the field has no hint")
    example = tab.texts(css("#{hint}"))[0].cut_text(", from").0.replace("Like ", "")
    tab.type("Amount", example)
    tab.click("Save")
    expect tab.count(css("dialog")) == 0 and tab.stored(:local, "trip") != before
  }
}

test "a new debt and a part payment show the trip's symbol and their own hints, and no Delete" {
  tab = open_trip(rome())
  tab.click("Friends")
  tab.type("Currency", "Euros")
  for step in ["Debts", "Add a debt"] { tab.click(step) }
  (hint_and_symbol, buttons) = (css("dialog :is(small, .input span)"), css("dialog footer button"))
  expect tab.texts(hint_and_symbol) == ["Like 12.50, from 0.01 to 10,000,000", "€"]
  expect tab.texts(buttons) == ["Cancel", "Save"]

  for step in ["Cancel", "Settle up", "Part paid by Ana to Cleo"] { tab.click(step) }
  expect tab.texts(hint_and_symbol) == ["From 0.01 to 50.00", "€"]
  expect tab.texts(buttons) == ["Cancel", "Save"]
  tab.type("Amount handed over", "60")
  expect tab.is_visible("The most is €50.00.")
}
