// Reads the board back from its coordinates, so that tests see what a person would. It only knows
// the wide board, and not a phone's.
import test_tabs { BrowserTab, css }
import ../picture/point { Point }

// The wide board's size, in the units of its SVG.
const board_width = 800.0
const board_height = 640.0

pub fn names(tab: BrowserTab) -> Text { tab.texts(css(".token b")).join(" ") }

// The arrows that have a class, such as "Ana→Ben", in alphabetical order.
pub fn arrows(tab: BrowserTab, look: Str = "") -> List<Text> {
  selector = ".yarn{look}"
  List
    .filled_by(tab.count(css(selector)), at => {
      yarn = "g:nth-child({at + 1} of {selector})"

      // A shaft is drawn from the arrow's tail, and a head from its tip.
      (tail, tip) = (points(tab, "{yarn} .shaft")[0], points(tab, "{yarn} .head")[0])
      "{person_at(tab, tail)}→{person_at(tab, tip)}"
    })
    .sorted()
}

// The lines, such as "Ana–Ben", in alphabetical order.
pub fn roads(tab: BrowserTab) -> List<Text> {
  List
    .filled_by(tab.count(css(".road")), at => {
      road = points(tab, "path:nth-child({at + 1} of .road)")
      "{person_at(tab, road[0])}–{person_at(tab, road[road.size - 1])}"
    })
    .sorted()
}

// A path's points in order, without the letters that say how they're joined.
fn points(tab: BrowserTab, path: Str) -> List<Point> {
  outline = tab.attribute(css(path), "d") else panic("{path} isn't a path")
  numbers = outline.words().list().filter_map(word => word.to_float())
  List.filled_by(numbers.size / 2, at => Point { x: numbers[2 * at], y: numbers[2 * at + 1] })
}

// Whoever sits nearest to the point.
fn person_at(tab: BrowserTab, point: Point) -> Text {
  names = tab.texts(css(".token b"))
  distances =
    List.filled_by(names.size, at => (seat(tab, at).distance_to(point).to_int_clamped(0, 9999), at))
  names[distances.sorted()[0].1]
}

// The friends are laid over the SVG, and are placed by percentages of its size.
pub fn seat(tab: BrowserTab, at: Int) -> Point {
  style = tab.attribute(css(":nth-child({at + 1} of .token)"), "style") else ""
  Point { x: fraction(style, "left:") * board_width, y: fraction(style, "top:") * board_height }
}

fn fraction(style: Str, name: Str) -> F64 {
  percent =
    (style.cut_text(name).1 else "").cut('%').0.trim().to_float() else panic("no {name} in {style}")
  percent / 100.0
}
