// A place or a direction on the board, with y pointing down.
pub data Point { x: F64 = 0.0, y: F64 = 0.0 }
pub Point is vector

pub fn Point.length(self) -> F64 { (@x * @x + @y * @y).sqrt() }

pub fn Point.distance_to(self, other: Point) -> F64 { (other - self).length() }

// Zero has no direction, and stays zero.
pub fn Point.with_length(self, length: F64) -> Point {
  if @length() == 0.0 { self } else { self * (length / @length()) }
}

pub fn Point.quarter_turn(self) -> Point { Point { x: @y, y: -@x } }

pub fn Point.toward(self, other: Point, share: F64) -> Point { self + (other - self) * share }

pub fn Point.svg(self) -> Text { "{@x.to_fixed(1)} {@y.to_fixed(1)}" }
