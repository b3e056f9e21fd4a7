import test_tabs { css, wait }
import ../helpers/drawing { names }
import ../helpers/fixtures { picnic, picnic_ticked, text_of }
import ../helpers/steps { ana, cy, open_picnic }
import ../rules/samples

with test_tabs

type Exit = click_tab | tap_tab | tap_friends | drag_mouse | drag_finger

test "a name or a title is kept, however its tab is left" {
  set_time_limit(5m)
  (field, exit) = (each("Rename Ben", "Trip name"), each(Exit.all))
  tab = open_picnic()
  tab.click("Friends")
  tab.type(field, "Zed")
  match exit {
    :click_tab => tab.click("Debts")
    :tap_tab => tab.tap("Debts")
    :tap_friends => for friend in [ana, cy] { tab.tap(friend) }
    :drag_mouse => tab.drag(ana, cy)
    :drag_finger => {
      tab.finger_down(ana, 30.0, 30.0)
      tab.finger_move(cy, 30.0, 30.0)
      tab.finger_up()
    }
  }

  expect tab.count(css(".friend")) == 0
  tab.reload()
  expect tab.texts(css(".trip-title, .token b")).has("Zed")
}

test "a new debt or bill stays open through another tab's changes, until the friends change" {
  tab = open_picnic()
  tab.click(each("Add a debt", "Split a bill"))
  tab.type("Amount", "12")
  for text in [
    text_of(picnic([])),
    picnic_ticked([Arrow(0, 3, 3000)]),
    text_of(picnic()).replace("Picnic", "Lunch"),
    text_of(picnic()).replace("Wine", "Beer"),
    text_of(picnic()).replace("4000", "4100"),
  ] {
    tab.store(:local, "trip", text)
    expect tab.count(css("dialog")) == 1 and tab.value("Amount") == "12"
  }

  tab.store(:local, "trip", text_of(samples.ski_cabin()))
  expect tab.count(css("dialog")) == 0 and names(tab).starts_with("Ines")
}

type Pointing = click_friend | tap_friend | key_on_friend | hover_friend | hover_row

test "Escape brings back the whole board, however a part of it was picked out" {
  set_time_limit(5m)
  tab = open_picnic()
  tab.click(each("Settle up", "Debts"))
  wait(1s)
  labels = tab.texts(css(".tag"))
  match each(Pointing.all) {
    :click_friend => tab.click(ana)
    :tap_friend => tab.tap(ana)
    :key_on_friend => tab.press_in(ana, "enter")
    :hover_friend => tab.hover(ana)
    :hover_row => tab.hover(css("li:first-child > .entry"))
  }

  expect tab.count(css(".yarn.dimmed")) > 0
  tab.press("escape")
  expect tab.count(css(".yarn.dimmed, .token.chosen")) == 0 and tab.texts(css(".tag")) == labels
}
