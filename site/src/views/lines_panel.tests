import test_tabs { css }
import ../helpers/drawing { roads }
import ../helpers/fixtures { picnic }
import ../helpers/lists { payments }
import ../helpers/steps { open_picnic, open_plan }

with test_tabs

test "a line that's chosen for one friend is the other's too, and changes the payments" {
  tab = open_picnic()
  tab.click("Lines")
  tab.type("Ana can pay", "b")
  tab.press("enter")
  expect roads(tab) == ["Ana–Ben", "Ana–Dee", "Ben–Dee", "Cy–Dee"]
  expect tab.count(css(".partners:has(.person-1) .chip")) == 2
  tab.click("Settle up")
  expect payments(tab) == ["Ana pays Ben $20.00", "Ana pays Dee $10.00", "Dee pays Cy $15.25"]
}

test "taking a line away warns of what's left over" {
  tab = open_picnic()
  tab.click("Lines")
  expect tab.is_visible("These lines are enough to settle everything.")
  tab.click(css(".partners:has(.person-1) .chip-remove"))
  expect roads(tab) == ["Ana–Dee", "Cy–Dee"]
  expect tab.is_visible("With these lines, $20.00 is left over.")
}

test "all the lines can be drawn or cleared at once" {
  tab = open_picnic()
  tab.click("Lines")
  tab.click("Join everyone")
  expect roads(tab).size == 6 and tab.is_disabled("Join everyone")
  tab.click("Clear all lines")
  expect roads(tab).is_empty()
}

test "the lines that the page suggests settle what was left over" {
  tab = open_plan(picnic([("Cy", "Dee")]))
  tab.click("Join Ana and Ben")
  expect tab.count(css(".stuck li")) == 2
  tab.click("Join Ana and Cy")
  expect tab.count(css(".stuck")) == 0
  expect payments(tab) == ["Ana pays Ben $20.00", "Ana pays Cy $10.00", "Dee pays Cy $5.25"]
}
