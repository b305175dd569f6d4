// Turns a specimen into layers of SVG paths, in the manner of a hand-colored engraving.
import ../rules/specimen { Family, Form, Specimen, Variety }
import ./beetles
import ./geometry { Point, closed_path, open_path, point }
import ./markings { markings_path }
import ./part { Part }
import ./seedpods
import ./shells
import ./surface { Surface }

// Each is a class in picture.css.
pub type Ink = coat | markings | trim | horn | lip | shadow | shine | contour | line

pub data Layer { ink: Ink, path: Text }

// All of a drawing is within `reach` of `center`, around which it's turned by `tilt` degrees.
pub data Drawing { layers: List<Layer>, center: Point, reach: F64, tilt: Int }

pub fn draw(specimen: Specimen) -> Drawing {
  parts = parts_of(specimen.family.form, specimen.outline)
  (center, reach) = frame(parts.flat_map(edge_of))
  layers = parts.flat_map(part => paint(part, specimen))
  Drawing { layers, center, reach, tilt: tilt_of(specimen.family) }
}

fn parts_of(form: Form, variety: Variety) -> List<Part> {
  match form {
    :coil => shells.coil(variety)
    :turret => shells.turret(variety)
    :scallop => shells.scallop(variety)
    :conch => shells.conch(variety)
    :tusk => shells.tusk(variety)
    :ladybird => beetles.ladybird(variety)
    :stag => beetles.stag(variety)
    :longhorn => beetles.longhorn(variety)
    :weevil => beetles.weevil(variety)
    :scarab => beetles.scarab(variety)
    :bean => seedpods.bean(variety)
    :poppy => seedpods.poppy(variety)
    :samara => seedpods.samara(variety)
    :star => seedpods.star(variety)
    :acorn => seedpods.acorn(variety)
  }
}

// This depends on the family alone, so that it's no help in telling cousins apart.
fn tilt_of(family: Family) -> Int {
  (Int(family.form) + 2 * Int(family.hue) + 3 * Int(family.pattern)) % 7 * 4 - 12
}

fn edge_of(part: Part) -> List<Point> {
  match part {
    :body(surface) | :trim(surface) | :horn(surface) | :lip(surface) => surface.outline()
    :line(points) => points
  }
}

fn frame(points: [Point]) -> (Point, F64) {
  var low = points[0], high = points[0]
  for at in points {
    low = point(min(low.x, at.x), min(low.y, at.y))
    high = point(max(high.x, at.x), max(high.y, at.y))
  }

  center = low.toward(high, 0.5)
  var reach = 0.0
  for at in points { reach = max(reach, at.minus(center).length()) }
  (center, reach + 2)
}

fn paint(part: Part, specimen: Specimen) -> List<Layer> {
  match part {
    :body(surface) => {
      path = markings_path(surface, specimen.family.pattern, specimen.markings)
      [wash(:coat, surface), Layer { ink: :markings, path }] + shading(surface)
    }
    :trim(surface) => [wash(:trim, surface)] + shading(surface)
    :lip(surface) => [wash(:lip, surface), wash(:contour, surface)]
    :horn(surface) => [wash(:horn, surface)]
    :line(points) => [Layer { ink: :line, path: open_path(points) }]
  }
}

fn wash(ink: Ink, surface: Surface) -> Layer { Layer { ink, path: closed_path(surface.outline()) } }

// These strips are translucent, so they build up toward the far edge and the highlight.
const lighting: List<(Ink, F64, F64)> = [
  (:shadow, 0.56, 1.0),
  (:shadow, 0.68, 1.0),
  (:shadow, 0.8, 1.0),
  (:shadow, 0.0, 0.12),
  (:shine, 0.22, 0.42),
  (:shine, 0.27, 0.34),
]

fn shading(surface: Surface) -> List<Layer> {
  is_flipped = not surface.starts_in_light()
  strips = lighting.map(((ink, near, far)) => {
    strip = if is_flipped { surface.strip(1 - far, 1 - near) } else { surface.strip(near, far) }
    Layer { ink, path: closed_path(strip) }
  })

  strips + [wash(:contour, surface)]
}
