import test_tabs { BrowserTab, css, open_tab, wait }
import ../helpers/drawing { arrows, roads }
import ../helpers/fixtures { text_of }
import ../helpers/lists { bills }
import ../helpers/steps { ana, open_saved }
import ../picture/point { Point }
import ../rules/samples

with test_tabs

test "the first screen draws the sample's debts, lines and net positions" {
  tab = open_tab("/")
  expect tab.texts(css(".token b")).join(" ") == "Ana Ben Cleo Dev Elif Finn Gus Hana"
  expect tab.texts(css(".token small")).join(" ")
    == "+€112.10 −€53.60 +€16 −€54.75 +€50.80 −€48.05 even −€22.50"
  expect arrows(tab).join(" ")
    == "Ana→Ben Ana→Cleo Ana→Elif Ben→Ana Ben→Gus Cleo→Elif Cleo→Finn "
      + "Dev→Ana Dev→Cleo Dev→Hana Elif→Ben Elif→Dev Elif→Gus Finn→Ana Finn→Ben Finn→Hana "
      + "Gus→Cleo Gus→Dev Hana→Cleo Hana→Elif"
  expect roads(tab).join(" ")
    == "Ana–Ben Ana–Gus Ana–Hana Ben–Cleo Cleo–Elif Cleo–Hana Dev–Gus Elif–Finn Finn–Gus Gus–Hana"
  expect tab.texts(css(".tag.person-0")) == ["€12.40", "€20", "€31.50"]
}

test "the sample shows a bill that's shared in each way" {
  expect bills(open_tab("/"))[..3] == [
    "Apartment, paid by Ana | By parts: Ana, Ben, Dev and Finn | €240.00",
    "Fado night, paid by Cleo | Evenly: Ana, Cleo and Gus | €94.50",
    "Sardines, paid by Finn | By amounts: Cleo and Finn | €40.75",
  ]
}

// The smallest type among the matches, in pixels, from the height of their one line.
fn least_type(tab: BrowserTab, selector: Str, line_height: F64, borders: F64 = 0.0) -> F64 {
  sizes = tab.bounding_boxes(css(selector)).map(box => (box.height - borders) / line_height)
  sizes.min() else panic("nothing matches")
}

fn expect_readable_sample(tab: BrowserTab, height: Int) {
  // A box is measured to a 64th of a pixel, so type of exactly 8 pixels comes out a little under.
  expect least_type(tab, ".token > *", 1.2) >= 7.98
  expect least_type(tab, ".tag", 1.4, borders: 2.0) >= 7.98
  expect not tab.overflows_horizontally(css("html, .token > *"))
  expect tab.bounding_box(css(".board")).height <= F64(height)
}

test "the sample can be read on a large phone that's held sideways" {
  set_time_limit(2m)
  (width, height) = each((915, 412), (932, 430))
  tab = open_tab("/")
  tab.resize(width, height)
  expect tab.count(css(".tag")) == 20
  expect_readable_sample(tab, height)
}

// The lowest are what's left of a screen under the browser's own bars.
test "on any such phone, the whole board fits and can be read in each part" {
  set_time_limit(5m)
  tab = open_tab("/")
  for part in ["Debts", "Settle up"] {
    tab.click(part)
    wait(1s)
    for width in [667, 740, 844, 899, 900, 956] {
      for height in [340, 390, 440] {
        tab.resize(width, height)
        expect_readable_sample(tab, height)
      }
    }
  }
}

fn middles(tab: BrowserTab) -> List<Point> {
  tab.bounding_boxes(css(".token"))
    .map(box => Point { x: box.x + box.width / 2.0, y: box.y + box.height / 2.0 })
}

fn expect_still(tab: BrowserTab, before: [Point]) {
  for at, middle in middles(tab) { expect middle.distance_to(before[at]) < 0.1 }
}

// Drags from Ana to the middle of the board, and gives where everyone was before the press.
fn begin_drag(tab: BrowserTab) -> List<Point> {
  tab.hover(ana)
  before = middles(tab)
  tab.pointer_down()
  tab.point_at(css(".board svg"), 200.0, 235.0)
  expect tab.count(css(".sketch")) == 1
  before
}

test "nobody moves as a drag begins, and letting go where Elif was joins her to Ana" {
  set_time_limit(3m)
  (width, height) = each((915, 412), (932, 430), (390, 800), (1024, 768), (1280, 800))
  tab = open_tab("/")
  tab.resize(width, height)
  for part in ["Debts", "Lines"] {
    tab.click(part)
    before = begin_drag(tab)
    expect_still(tab, before)
    if part == "Lines" {
      frame = tab.bounding_box(css(".board"))
      tab.point_at(css(".board"), before[4].x - frame.x, before[4].y - frame.y)
    }

    tab.pointer_up()
  }

  tab.resize(1280, 800)  // `roads` only knows the wide board.
  expect roads(tab).has("Ana–Elif")
}

test "in any window nobody moves during a drag, however long the name in the caption is" {
  set_time_limit(10m)
  tab = open_saved(text_of(samples.lisbon()).replace("Ana", each("Ana", "W".repeat(24))))
  tab.click(each("Friends", "Debts", "Lines"))
  for width in [360, 620, 899, 900, 1000, 1199, 1200, 1600] {
    for height in [400, 520, 900] {
      tab.resize(width, height)
      expect_still(tab, begin_drag(tab))
      tab.pointer_up()
    }
  }
}

test "a drag holds the friends still while they're gliding back to their seats" {
  set_time_limit(2m)
  tab = open_tab("/")
  usual = middles(tab)
  tab.click("Settle up")
  wait(2s)
  tab.click("Lines")
  wait(300ms)
  _ = begin_drag(tab)
  held = middles(tab)
  wait(1s)
  expect_still(tab, held)
  tab.pointer_up()
  wait(1s)
  expect_still(tab, usual)
}

// A step that names a target scrolls it into view, so the wheel has to leave the pointer on her.
test "pressing a friend who's partly off the screen doesn't scroll the page" {
  set_time_limit(2m)
  tab = open_tab("/")
  tab.resize(390, 800)
  tab.click(each("Friends", "Debts", "Lines"))
  tab.hover(ana)
  tab.scroll_by(ana, 0.0, middles(tab)[0].y - 35.0)
  tab.hover(ana)
  tab.scroll_by(ana, 0.0, 20.0)
  before = middles(tab)
  expect tab.bounding_box(ana).y < 0.0
  tab.pointer_down()
  expect tab.is_focused(ana)
  expect_still(tab, before)
}
