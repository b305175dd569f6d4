// The outlines of the shells.
import ../rules/specimen { Variety }
import ./geometry { Point, point, polar }
import ./part { Part }
import ./surface { Surface, spindle, spiral }

fn mouth(from: Point, to: Point, width: F64, bend: F64 = 0) -> List<Part> {
  inner = width * 0.66
  [
    :lip(spindle(from, to, [0, width, width, 0], bend: bend)),
    :horn(spindle(from.toward(to, 0.09), from.toward(to, 0.91), [0, inner, inner, 0], bend: bend)),
  ]
}

fn open_tube(tube: Surface, width: F64) -> List<Part> {
  [Part.body(tube)] + mouth(tube.at(point(0, 1)), tube.at(point(1, 1)), width)
}

pub fn coil(variety: Variety) -> List<Part> {
  match variety {
    :first => open_tube(spiral(92, 1.75), 8)
    :second => open_tube(spiral(104, 3.0), 13)
  }
}

pub fn turret(variety: Variety) -> List<Part> {
  (girth, shrink, whorls) = if variety == :first { (29.0, 0.79, 8) } else { (43.0, 0.68, 6) }
  last_whorl = [0.75, 1.0, 0.96, 0.68, 0.3, 0.1].map(share => share * girth)
  var parts = [Part.body(spindle(point(0, 0), point(0, girth * 2.1), last_whorl))]
    + mouth(point(girth * 0.7, girth * 0.7), point(girth * 0.1, girth * 2.1), girth * 0.3, bend: 3)

  var bottom = 1.0, width = girth * 0.84
  for _ in 0..whorls {
    top = bottom - width * 1.05
    widths = [0.86 * shrink, 0.92, 1.0, 0.9].map(share => share * width)
    parts.push(:body(spindle(point(0, top), point(0, bottom), widths)))
    bottom = top + 1.0
    width *= shrink
  }

  parts + [:lip(spindle(point(0, bottom - 8), point(0, bottom), [0, width * 0.7, width]))]
}

pub fn scallop(variety: Variety) -> List<Part> {
  (height, width, lobes) = if variety == :first { (76.0, 78.0, 13) } else { (112.0, 54.0, 9) }
  valve = spindle(point(0, 0), point(0, -height), [5, width * 0.36, width * 0.7, width], bow: 0.72)
  ears = width * 0.5
  var parts: List<Part> = [
    :trim(spindle(point(0, -2), point(0, -36), [ears, ears * 0.9, ears * 0.7], bow: 0)),
  ]
  for lobe in 0..lobes {
    across = (F64(lobe) + 0.5) / F64(lobes)
    (root, edge) = (valve.at(point(across, 0.75)), valve.at(point(across, 1)))
    parts.push(:trim(spindle(root, root.toward(edge, 1.25), [0, 7, 9, 0])))
  }

  parts + [:body(valve)]
}

pub fn conch(variety: Variety) -> List<Part> {
  whorl = match variety {
    :first => spindle(point(0, -48), point(0, 82), [27, 47, 45, 38, 29, 19, 8])
    :second => spindle(point(0, -48), point(0, 92), [27, 46, 42, 25, 11, 7, 4])
  }

  var parts = List<Part>()
  spine = if variety == :first { 13.0 } else { 30.0 }
  for (along, angle) in [(0.1, 52.0), (0.22, 78.0), (0.35, 104.0)] {
    for (edge, side) in [(0.1, -1.0), (0.9, 1.0)] {
      root = whorl.at(point(edge, along))
      parts.push(
        :trim(spindle(root, root.plus(polar(spine, angle * side)), [8, 4, 1], bend: 2 * side))
      )
    }
  }

  parts.push(:body(whorl))
  parts.push(:body(spindle(point(0, -66), point(0, -47), [14, 26, 28])))
  parts.push(:body(spindle(point(0, -78), point(0, -65), [7, 13, 15])))
  parts.push(:lip(spindle(point(0, -90), point(0, -77), [0, 4, 7.5])))
  parts + mouth(whorl.at(point(0.86, 0.2)), whorl.at(point(0.6, 0.72)), 8)
}

pub fn tusk(variety: Variety) -> List<Part> {
  match variety {
    :first => open_tube(spindle(point(44, -84), point(-30, 74), [2, 11, 17, 22, 26], bend: -18), 8)
    :second =>
      open_tube(spindle(point(52, -66), point(-14, 66), [2, 11, 19, 26, 39], bend: -38), 11)
  }
}
