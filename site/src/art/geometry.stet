// Points, and the SVG paths that join them. As in SVG, y grows downward.

pub data Point { x: F64, y: F64 }

pub fn point(x: F64, y: F64) -> Point { Point { x, y } }

// The angle is in degrees, clockwise from straight up.
pub fn polar(radius: F64, degrees: F64) -> Point {
  point(radius * degrees.to_radians().sin(), -radius * degrees.to_radians().cos())
}

pub fn Point.plus(self, other: Point) -> Point { point(@x + other.x, @y + other.y) }

pub fn Point.minus(self, other: Point) -> Point { point(@x - other.x, @y - other.y) }

pub fn Point.times(self, factor: F64) -> Point { point(@x * factor, @y * factor) }

pub fn Point.length(self) -> F64 { @x.hypot(@y) }

pub fn Point.unit(self) -> Point { @times(1.0 / @length()) }

pub fn Point.quarter_turn(self) -> Point { point(@y, -@x) }

pub fn Point.toward(self, other: Point, share: F64) -> Point {
  @plus(other.minus(self).times(share))
}

// Evenly spaced numbers from 0 to 1, including both.
pub fn steps(count: Int) -> List<F64> { List.filled_by(count + 1, step => F64(step) / F64(count)) }

pub fn open_path(points: [Point]) -> Text {
  "M" + points.map(at => "{at.x.round_to(1)} {at.y.round_to(1)}").join(" ")
}

pub fn closed_path(points: [Point]) -> Text { open_path(points) + "Z" }
