import codec
import test_tabs { css, open_tab }
import ../helpers/drawing { arrows, names }
import ../helpers/fixtures { busy_week, picnic, picnic_ticked, rome, slips, text_of }
import ../helpers/lists { bills, payments }
import ../helpers/steps { copied_link, open_picnic, open_plan, open_trip, tick }
import ../rules/arrow { Arrow }
import ../rules/samples

with test_tabs

test "a link opens the same plan on a friend's phone" {
  friend = open_tab(copied_link(open_picnic()), browser: "phone")
  expect payments(friend) == ["Ana pays Dee $30.00", "Dee pays Ben $20.00", "Dee pays Cy $15.25"]
  expect not friend.address().contains("trip=")
}

test "a link is written as it always was, and opening it over the same trip asks nothing" {
  debts = [("Ana", "Cleo", 5000, ""), ("Ben", "Cleo", 3000, "")]
  tab = open_trip(samples.build("Rome", :dollar, ["Ana", "Ben", "Cleo"], debts, []))
  for step in ["Lines", "Join everyone"] { tab.click(step) }
  tick(tab, "Ana has paid Cleo")
  link = copied_link(tab)
  expect link
    == "/#trip=156.25a1e745.hmwtAVfEWx-i2MdD-URSb21lowLfMNhdQ0FuYQBDQmVuAURDbGVvAsBbTmKEUnSnndKiYcX"
      + "gQINhCrgVZGMCABmIEwCEUnSnndKiYcXgQINhCrgVZGMCARm4CwCjAtAlIIQAAQACAQKhA2EKuBVkYwIAGYgT"

  tab.click("Debts")
  tab.visit(link)
  expect tab.count(css("dialog")) == 0 and tab.is_checked("Ana has paid Cleo")
  tab.click("Undo")
  expect not tab.is_checked("Ana has paid Cleo")
  tab.press("ctrl+shift+z")
  expect tab.is_checked("Ana has paid Cleo")
}

test "a week of 30 bills is 30 rows, and its link opens the same bills, payments and ticks" {
  set_time_limit(2m)
  tab = open_trip(busy_week("Restaurant"))
  expect tab.count(css(".entry")) == 30
  rows = bills(tab)
  tick(tab, css("li:first-child .payment input"))
  friend = open_tab(copied_link(tab), browser: "phone")
  expect tab.copied() is some(whole_link) and whole_link.size <= 4000
  expect payments(friend) == payments(tab) and friend.is_visible("1 of 7 paid.")
  friend.click("Debts")
  expect bills(friend) == rows and friend.stored(:local, "trip") == tab.stored(:local, "trip")
}

test "a link only replaces someone's own trip if they agree" {
  tab = open_picnic()
  for answer in ["Cancel", "Replace"] {
    expect names(tab) == "Ana Ben Cy Dee"
    tab.visit("/#trip={links.pack(samples.ski_cabin())}")
    tab.click(answer)
  }

  expect names(tab) == "Ines Jon Kemi Lars Mei Noor"
}

test "a damaged link says so, and changes nothing" {
  tab = open_picnic()
  tab.visit("/#trip=eyJ0aXRs")
  expect tab.has_text(css(".toast"), "damaged") and names(tab) == "Ana Ben Cy Dee"
}

// In Rome's link, "GYgT" is the Base64 for Ana's debt of 5,000 cents, and "GYgX" would be 6,024.
// That's still a valid trip, so only the seal can tell that it isn't the one that was sent.
test "a link with one character changed doesn't open with another amount" {
  link = copied_link(open_trip(rome()))
  friend = open_tab(link.replace("GYgT", "GYgX"), browser: "phone")
  expect payments(friend) == [] and friend.has_text(css(".toast"), "damaged")
}

// An address gives % and # a meaning of their own.
test "a slip anywhere in a copied link is refused as damaged, or gives the trip that was sent" {
  set_time_limit(5m)
  link = copied_link(open_trip(rome())).strip_prefix("/#trip=") else panic("it isn't a trip's link")
  tab = open_tab("/#trip={link}", browser: "phone")
  sent = payments(tab)
  expect sent == ["Ana pays Cleo $50.00", "Ben pays Cleo $30.00"]
  tab.click("Debts")
  saved = tab.stored(:local, "trip")
  char = each('A', '%', '#')
  for at in 0..=link.size {
    for slipped in slips(link, at, char).filter(it => it != link) {
      tab.visit("/#trip={slipped}")
      expect tab.count(css("dialog")) == 0 and tab.stored(:local, "trip") == saved
      is_refused = tab.count(css(".toast"), showing: "damaged") == 1
      expect is_refused or payments(tab) == sent
      tab.click(if is_refused { "Dismiss" } else { "Debts" })
    }
  }
}

test "a link with two friends called Ana is damaged" {
  tab = open_picnic()
  tab.visit("/#trip={codec.base64_url(text_of(picnic()).replace("Dee", "Ana"))}")
  expect tab.has_text(css(".toast"), "damaged") and not tab.is_visible("Replace")
}

test "a link with a tick that isn't one of its payments is damaged" {
  tab = open_picnic()
  tab.visit("/#trip={codec.base64_url(picnic_ticked([Arrow(0, 3, 2000)]))}")
  expect tab.has_text(css(".toast"), "damaged") and not tab.is_visible("Replace")
}

test "the copied list has the order, the go-betweens, the ticks and what's left over" {
  tab = open_trip(picnic([("Ana", "Dee"), ("Cy", "Dee")]))
  tick(tab, "Ana has paid Dee")
  tab.click("Copy list")
  expect tab.copied() == """
    Picnic
    Pay in this order:
    1. Ana pays Dee $10.00 (paid)
    2. Dee pays Cy $15.25, after getting $10.00 from Ana
    Ana, Cy and Dee together will still owe $20.00.
    Ben will still be owed $20.00.
    Ana still owes Ben $20.00, with no way to pay yet.
    """
}

test "the copied list has a line for each left-over arrow on the board, if there are any" {
  debts = [("Ana", "Ben", 2000, ""), ("Dev", "Ben", 1000, ""), ("Dev", "Cleo", 4000, "")]
  lines = [("Ana", "Ben"), ("Ben", "Cleo")]
  tab = open_plan(samples.build("", :dollar, ["Ana", "Ben", "Cleo", "Dev"], debts, lines))
  tab.click("Copy list")
  expect arrows(tab, ".leftover") == ["Dev→Ben", "Dev→Cleo"]
  expect tab.copied() == """
    Pay in this order:
    1. Ana pays Ben $20.00
    Ana, Ben and Cleo together will still be owed $50.00.
    Dev will still owe $50.00.
    Dev still owes Ben $10.00, with no way to pay yet.
    Dev still owes Cleo $40.00, with no way to pay yet.
    """

  tab.click("Join Dev and Cleo")
  tab.click("Copy list")
  expect tab.copied() == """
    Pay in this order:
    1. Ana pays Ben $20.00
    2. Dev pays Cleo $50.00
    3. Cleo pays Ben $10.00, after getting $50.00 from Dev
    """
}

test "the list can be copied when there are only left-overs" {
  (debts, lines) = ([("Ana", "Cleo", 5000, "")], [("Ana", "Ben"), ("Ben", "Cleo")])
  tab = open_trip(samples.build("", :dollar, ["Ana", "Ben", "Cleo"], debts, lines))
  tick(tab, "Ana has paid Ben")
  for step in ["Lines", "Clear all lines", "Settle up", "Copy list"] { tab.click(step) }
  expect payments(tab) == []
  expect tab.copied() == """
    Ben will still owe $50.00.
    Cleo will still be owed $50.00.
    Ben still owes Cleo $50.00, with no way to pay yet.
    """
}

test "the most that a link may hold goes through ten go-betweens, to the cent" {
  set_time_limit(2m)
  all = "A B C D E F G H I J K L".words().list()
  chain = List.filled_by(11, at => (all[at], all[at + 1]))
  debts = [("A", "L", 49_999_999_999_999, ""), ("L", "A", 1, "")]
  tab = open_tab("/#trip={links.pack(samples.build("", :euro, all, debts, chain))}")
  expect tab.texts(css(".payment .amount")) == List.filled(11, "€499,999,999,999.98")

  too_much = [("A", "L", 49_999_999_999_999, ""), ("L", "A", 2, "")]
  tab.visit("/#trip={links.pack(samples.build("", :euro, all, too_much, chain))}")
  expect tab.has_text(css(".toast"), "damaged")
}

test "ticking a payment of a very large trip doesn't lose the trip" {
  debts = [("Ana", "Ben", 30_000_000_000_000, "")]
  large = samples.build("", :euro, ["Ana", "Ben"], debts, [("Ana", "Ben")])
  tab = open_tab("/#trip={links.pack(large)}")
  tab.click("Ana has paid Ben")
  tab.reload()
  expect names(tab) == "Ana Ben"
}
