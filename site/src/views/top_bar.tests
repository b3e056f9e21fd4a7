import test_tabs { open_tab }
import ../helpers/drawing { names }
import ../helpers/steps { open_picnic }

with test_tabs

test "a sample is replaced without a question, and the new trip outlasts a reload" {
  tab = open_tab("/")
  tab.click("New trip")
  tab.click("Sample: a group that can't settle")
  tab.reload()
  expect names(tab) == "Ines Jon Kemi Lars Mei Noor"
}

test "someone's own trip is only replaced if they agree, and Undo brings it back" {
  tab = open_picnic()
  for answer in ["Cancel", "Replace"] {
    expect names(tab) == "Ana Ben Cy Dee" and tab.is_disabled("Undo")
    tab.click("New trip")
    tab.click("Start from scratch")
    tab.click(answer)
  }

  expect names(tab) == ""
  tab.press("tab")  // In the name field, which has the focus, Ctrl+Z would undo typing.
  tab.press("ctrl+z")
  expect names(tab) == "Ana Ben Cy Dee"
  tab.click("Redo")
  expect names(tab) == ""
}

test "Undo can't erase what another tab has done" {
  tab = open_tab("/")
  tab.click("New trip")
  tab.click("Start from scratch")
  other = open_tab("/")
  other.click("New trip")
  other.click("Sample: a group that can't settle")
  expect names(tab) == "Ines Jon Kemi Lars Mei Noor" and tab.is_disabled("Undo")
}
