import test_tabs { css }
import ../helpers { open_picnic }

with test_tabs

test "a form that refuses an amount shows what's wanted, and saves it once it's corrected" {
  (form, saved) = each(("Add a debt", "5 debts, $87.75"), ("Split a bill", "7 debts, $84.62"))
  tab = open_picnic()
  tab.click(form)
  for typed in ["12,50", "0", "20000000"] {
    tab.type("Amount", typed)
    tab.click("Save")
    expect tab.has_text(css("dialog"), "Like 12.50, from 0.01 to 10,000,000")
  }

  tab.type("Amount", "12.50")
  tab.click("Save")
  expect tab.is_visible(saved)
}
