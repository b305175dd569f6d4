// A pattern is a motif that's repeated in every cell of a grid, which is wrapped around a surface.
import ../rules/specimen { Pattern, Variety }
import ./geometry { Point, closed_path, point, polar }
import ./surface { Surface }

const cell_size = 21.0

// The path has to be filled by the even-odd rule, which is what makes a ring hollow.
pub fn markings_path(surface: Surface, pattern: Pattern, variety: Variety) -> Text {
  (columns, rows) = surface.grid(cell_size)
  var path = ""
  for shape in motif(pattern, variety) {
    for row in 0..rows {
      for column in 0..columns {
        places = shape.map(at => {
          point((F64(column) + at.x) / F64(columns), (F64(row) + at.y) / F64(rows))
        })

        path.add(closed_path(surface.wrap(places)))
      }
    }
  }

  path
}

// A cell runs from 0 to 1 each way.
fn motif(pattern: Pattern, variety: Variety) -> List<List<Point>> {
  match (pattern, variety) {
    (:spots, :first) => [disc(0.5, 0.5, 0.3)]
    (:spots, :second) => [disc(0.25, 0.25, 0.14), disc(0.75, 0.75, 0.14)]
    (:bands, :first) => [block(0, 0.28, 1, 0.72)]
    (:bands, :second) => [block(0, 0.28, 1, 0.4), block(0, 0.56, 1, 0.68)]
    (:stripes, :first) => [block(0.34, 0, 0.66, 1)]
    (:stripes, :second) => [block(0.16, 0.04, 0.34, 0.54), block(0.66, 0.46, 0.84, 0.96)]
    (:zigzags, :first) => [chevron(0.08, 0.38)]
    (:zigzags, :second) => [chevron(0, 0.12), chevron(0.5, 0.12)]
    (:rings, :first) => [disc(0.5, 0.5, 0.35), disc(0.5, 0.5, 0.21)]
    (:rings, :second) => [disc(0.5, 0.5, 0.44), disc(0.5, 0.5, 0.36), disc(0.5, 0.5, 0.16)]
    (:tiles, :first) => [block(0, 0, 0.5, 0.5), block(0.5, 0.5, 1, 1)]
    (:tiles, :second) => [[point(0.5, 0), point(0.92, 0.5), point(0.5, 1), point(0.08, 0.5)]]
  }
}

fn disc(x: F64, y: F64, radius: F64) -> List<Point> {
  List.filled_by(18, corner => point(x, y).plus(polar(radius, 20.0 * F64(corner))))
}

fn block(left: F64, top: F64, right: F64, bottom: F64) -> List<Point> {
  [point(left, top), point(right, top), point(right, bottom), point(left, bottom)]
}

fn chevron(top: F64, thickness: F64) -> List<Point> {
  upper = [point(0, top), point(0.5, top + 0.45), point(1, top)]
  upper + upper.reversed().map(at => point(at.x, at.y + thickness))
}
