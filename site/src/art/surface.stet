// A rounded part of a specimen, such as a whorl or a wing case.
//
// A place on a surface is a Point whose x runs across it and whose y runs along it, both from 0 to
// 1. Markings and shadows are laid out in that square, and so follow the form that they're on.
import ./geometry { Point, point, polar, steps }

// A cross section. `across` reaches to one edge, and `bow` is how far its middle bulges forward.
type Rib { center: Point, across: Point, bow: Point }

pub type Surface { ribs: List<Rib> }

// How far the surface has turned away from the eye at each edge, in radians.
const edge_angle = 1.2

// A body whose half-width passes smoothly through `widths`. Its middle is pushed sideways by
// `bend`.
pub fn spindle(from: Point, to: Point, widths: [F64], bend: F64 = 0.0, bow: F64 = 0.2) -> Surface {
  axis = to.minus(from)
  sideways = axis.unit().quarter_turn().times(4.0 * bend)
  ribs = steps((axis.length() / 2.0).to_int_clamped(16, 80)).map(along => {
    heading = axis.plus(sideways.times(1.0 - 2.0 * along)).unit().times(width_at(widths, along))
    center = from.toward(to, along).plus(sideways.times(along * (1.0 - along)))
    Rib { center, across: heading.quarter_turn(), bow: heading.times(bow) }
  })

  Surface { ribs }
}

// This is a Catmull-Rom spline through the squares of the widths, which rounds off an end of 0.
fn width_at(widths: [F64], along: F64) -> F64 {
  last = widths.size - 1
  index = (along * F64(last)).floor().to_int_clamped(0, last - 1)
  t = along * F64(last) - F64(index)
  (b, c) = (widths[index].powi(2), widths[index + 1].powi(2))
  a = if index > 0 { widths[index - 1].powi(2) } else { 2.0 * b - c }
  d = if index + 2 <= last { widths[index + 2].powi(2) } else { 2.0 * c - b }
  curve = c - a + t * (2.0 * a - 5.0 * b + 4.0 * c - d + t * (3.0 * (b - c) + d - a))
  max(b + 0.5 * t * curve, min(b, c) * 0.8).sqrt()
}

// A tube that's wound around the origin, and grows `growth` times as large with each turn.
pub fn spiral(radius: F64, growth: F64) -> Surface {
  turns = (radius / 3.0).ln() / growth.ln()
  ribs = steps((turns * 48.0).to_int_clamped()).map(along => {
    turn = (along - 1.0) * turns
    outer = polar(radius * growth.pow(turn), 360.0 * turn + 150.0)
    across = outer.times((1.0 - 1.0 / growth) / 2.0)
    Rib { center: outer.minus(across), across, bow: across.quarter_turn().times(0.2) }
  })

  Surface { ribs }
}

// A place outside the square is moved to its edge, so nothing is ever drawn beyond the outline.
pub fn Surface.at(self, place: Point) -> Point {
  along = place.y.clamp(0.0, 1.0) * F64(@ribs.size - 1)
  index = along.floor().to_int_clamped(0, @ribs.size - 2)
  angle = (2.0 * place.x.clamp(0.0, 1.0) - 1.0) * edge_angle
  @ribs[index].at(angle).toward(@ribs[index + 1].at(angle), along - F64(index))
}

fn Rib.at(self, angle: F64) -> Point {
  bulge = (angle.cos() - edge_angle.cos()) / (1.0 - edge_angle.cos())
  @center.plus(@across.times(angle.sin() / edge_angle.sin())).plus(@bow.times(bulge))
}

// Lays a polygon on the surface, with its sides cut into pieces that are short enough to bend.
pub fn Surface.wrap(self, corners: [Point]) -> List<Point> {
  var points = List<Point>()
  for index, from in corners {
    to = corners[(index + 1) % corners.size]
    span = max((to.x - from.x).abs() * 20.0, (to.y - from.y).abs() * F64(@ribs.size - 1))
    pieces = span.ceil().to_int_clamped(1)
    for piece in 0..pieces { points.push(@at(from.toward(to, F64(piece) / F64(pieces)))) }
  }

  points
}

// The whole length of the surface, between two distances across it.
pub fn Surface.strip(self, left: F64, right: F64) -> List<Point> {
  @wrap([point(left, 0.0), point(right, 0.0), point(right, 1.0), point(left, 1.0)])
}

pub fn Surface.outline(self) -> List<Point> { @strip(0.0, 1.0) }

// Whether the edge where x is 0 is the one nearer the light, which comes from the upper left.
pub fn Surface.starts_in_light(self) -> Bool {
  @ribs.sum(rib => rib.across.x + rib.across.y) >= 0.0
}

// The columns and rows that divide the surface into roughly square cells of about this size.
pub fn Surface.grid(self, cell_size: F64) -> (Int, Int) {
  var length = 0.0, widest = 0.0
  for index in 1..@ribs.size {
    length += @ribs[index].at(0).minus(@ribs[index - 1].at(0)).length()
    widest = max(widest, 2 * @ribs[index].across.length())
  }

  columns = (widest / cell_size).round().to_int_clamped(2)
  mean_width = @ribs.sum(rib => 2 * rib.across.length()) / F64(@ribs.size)

  // The cells that face the eye look wider than those at the edges.
  facing_width = 1.4 * mean_width / F64(columns)
  (columns, (length / facing_width).round().to_int_clamped(1))
}
