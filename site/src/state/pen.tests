import test_tabs { css, open_tab }
import ../helpers/drawing { arrows, roads }
import ../helpers/lists { entries }
import ../helpers/steps { ana, ben, dee, open_picnic, remove_and_confirm, tick }

with test_tabs

const board = css(".board svg")

test "dragging from one friend to another asks for the amount, and draws the debt" {
  tab = open_picnic()
  tab.drag(dee, ben)
  expect tab.is_focused("Amount")
  tab.type("Amount", "8")
  tab.press("enter")
  expect entries(tab, ".debt")[0] == "Dee owes Ben $8.00" and arrows(tab).has("Dee→Ben")
  expect tab.count(css(".token.chosen")) == 0
}

test "the keyboard can draw too" {
  tab = open_picnic()
  tab.press_in(ben, "enter")
  expect tab.is_visible("Whom does Ben owe?")
  tab.press_in(ana, "enter")
  tab.type("Amount", "8")
  tab.press("enter")
  expect entries(tab, ".debt")[0] == "Ben owes Ana $8.00"
}

test "a finger draws a line, and pressing its two ends removes it" {
  tab = open_picnic()
  tab.click("Lines")
  tab.finger_down(ana, 30.0, 30.0)
  tab.finger_move(board, 500.0, 300.0)
  tab.finger_move(ben, 30.0, 30.0)
  tab.finger_up()
  expect roads(tab) == ["Ana–Ben", "Ana–Dee", "Ben–Dee", "Cy–Dee"]
  tab.click(ben)
  tab.click(ana)
  expect roads(tab) == ["Ana–Dee", "Ben–Dee", "Cy–Dee"]
}

test "a drag that's dropped on nobody, brought back or escaped draws nothing" {
  tab = open_picnic()
  for ending in ["nobody", "back", "escape"] {
    tab.hover(ana)
    tab.pointer_down()
    tab.point_at(board, 400.0, 300.0)
    expect tab.count(css(".sketch")) == 1
    if ending == "back" { tab.point_at(ana, 30.0, 30.0) }
    if ending == "escape" {
      tab.point_at(ben, 30.0, 30.0)
      tab.press("escape")
    }

    tab.pointer_up()
    expect tab.count(css(".sketch, .token.chosen, dialog")) == 0
  }
}

test "half an arrow is forgotten on a second press, on another tab, or when its friend leaves" {
  tab = open_picnic()
  tab.click(ana)
  expect tab.count(css(".token.chosen")) == 1
  tab.click(ana)
  expect tab.count(css(".token.chosen, dialog")) == 0
  tab.click(ana)
  tab.click("Lines")
  tab.click(ben)
  expect tab.is_visible("Whom can Ben pay?") and tab.count(css(".road")) == 3

  other = open_tab("/")
  for box in ["Ana has paid Dee", "Dee has paid Ben"] { tick(other, box) }
  remove_and_confirm(other, "Ben")
  expect tab.is_visible("These lines are enough to settle everything.")
}

test "in the plan, pressing a friend picks out their payments and draws nothing" {
  tab = open_picnic()
  tab.click("Settle up")
  tab.click(ana)
  tab.click(ben)
  expect arrows(tab, ".usual") == ["Dee→Ben"] and tab.is_disabled("Undo")
}

test "a crowded phone leaves the amounts off, until a friend is tapped" {
  tab = open_tab("/")
  tab.resize(390, 800)
  expect tab.count(css(".tag")) == 0
  tab.tap(ben)
  expect tab.texts(css(".tag")) == ["€18.20", "€12.40", "€6.80", "€27", "€64"]
}

test "a second finger that brushes the board doesn't end the drag" {
  tab = open_picnic()
  tab.click("Lines")
  tab.finger_down(ana, 30.0, 30.0)
  tab.finger_move(ben, 30.0, 30.0)
  tab.finger_down(board, 500.0, 450.0, finger: 2)
  tab.finger_up(finger: 2)
  expect tab.count(css(".sketch")) == 1 and tab.count(css(".road")) == 3
  tab.finger_up()
  expect roads(tab).has("Ana–Ben")
}

test "a name that's being typed is kept when a finger draws a debt" {
  tab = open_picnic()
  tab.click("Friends")
  tab.type("Rename Ben", "Benno")
  tab.finger_down(ana, 30.0, 30.0)
  tab.finger_move(ben, 30.0, 30.0)
  tab.finger_up()
  tab.type("Amount", "8")
  tab.press("enter")
  expect entries(tab, ".debt")[0] == "Ana owes Benno $8.00"
}
