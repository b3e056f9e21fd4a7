import test_tabs { BrowserTab, css, open_tab, wait }
import ../helpers/drawing { arrows, seat }
import ../helpers/fixtures { picnic }
import ../helpers/steps { open_picnic, open_plan }
import ../rules/samples

with test_tabs

fn caption(tab: BrowserTab) -> Text { tab.texts(css(".caption > *")).join(" ") }

test "the story cancels the circle, routes the rest, and ends at the listed payments" {
  tab = open_picnic()
  tab.click("Untangle it")
  expect arrows(tab) == ["Ana→Ben", "Ben→Cy", "Cy→Ana", "Dee→Cy"]

  wait(1300ms)
  expect caption(tab).starts_with(
    "Ana \u{200e}→ Ben \u{200e}→ Cy \u{200e}→ Ana is a circle. $10.00 comes off each arrow"
  )
  expect arrows(tab, ".gone") == ["Cy→Ana"]
  expect tab.texts(css(".tag.lit")).sorted() == ["$20 → $10", "$40 → $30"]
  expect tab.texts(css(".arrow-count")) == ["3 arrows"]

  wait(10s)
  expect caption(tab) == "4 debts become 3 payments. $65.25 changes hands to clear $75.25 of debt."
  expect arrows(tab) == ["Ana→Dee", "Dee→Ben", "Dee→Cy"]
  expect tab.texts(css(".tag")).sorted() == ["$15.25", "$20", "$30"]
  expect tab.is_disabled("Next step") and tab.is_visible("Replay")
}

test "pausing, stepping and sliding each stop the story where it is" {
  tab = open_picnic()
  tab.click("Untangle it")
  tab.click("Pause")
  wait(5s)
  expect tab.value("Step") == "0" and tab.is_disabled("Previous step")
  tab.click("Play")
  tab.click("Next step")
  wait(5s)
  expect tab.value("Step") == "1"
  tab.click("Play")
  tab.type("Step", "3")
  wait(5s)
  tab.click("Previous step")
  expect tab.count(css(".timeline .reached")) == 3 and tab.count(css(".timeline span")) == 5
}

test "what can't be paid is drawn apart from the payments" {
  tab = open_plan(picnic([("Ana", "Ben"), ("Cy", "Dee")]))
  expect caption(tab).ends_with("$25.25 changes hands, and $10.00 has no line to travel on.")
  expect arrows(tab, ".usual") == ["Ana→Ben", "Dee→Cy"]
  expect arrows(tab, ".leftover") == ["Ana→Cy"]
    and tab.texts(css(".tag.leftover")) == ["$10 left over"]
}

test "debts that cancel between two groups aren't said to be left over" {
  debts = [("Ana", "Cy", 500, ""), ("Dee", "Ben", 500, "")]
  lines = [("Ana", "Ben"), ("Cy", "Dee")]
  tab = open_plan(samples.build("", :dollar, ["Ana", "Ben", "Cy", "Dee"], debts, lines))
  expect tab.count(css(".stuck")) == 0
  tab.click("Previous step")
  expect caption(tab)
    == "Dee has no line to Ben. That debt of $5.00 is set against others, by way of Cy and Ana."
}

test "at the ending people change seats, their arrows follow, and they go back afterward" {
  tab = open_tab("/")
  usual_seat = seat(tab, 6)
  tab.click("Settle up")
  wait(2s)
  expect seat(tab, 6) != usual_seat and tab.count(css(".road.idle")) == 3
  expect arrows(tab).join(" ") == "Ben→Ana Dev→Gus Finn→Elif Gus→Ana Gus→Finn Hana→Ana Hana→Cleo"
  tab.click("Debts")
  wait(2s)
  expect seat(tab, 6) == usual_seat
}

test "if the trip changes while the story plays, the new ending is shown" {
  tab = open_tab("/")
  tab.click("Untangle it")
  wait(2s)
  other = open_tab("/")
  other.click("New trip")
  other.click("Sample: a group that can't settle")
  expect caption(tab).starts_with("10 debts become") and tab.is_visible("Replay")
}

test "each bar of the timeline is as tall as its step has arrows" {
  tab = open_picnic()
  tab.click("Settle up")
  for at, percent in [100, 75, 75, 75, 75] {
    bar = css(".timeline span:nth-of-type({at + 1})")
    expect tab.attribute(bar, "style") == "height: {percent}%;"
  }
}
