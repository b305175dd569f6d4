fn is_at(found: Point, x: F64, y: F64) -> Bool { found.minus(point(x, y)).length() < 0.001 }

test "a spindle has the widths that it was given" {
  surface = spindle(point(0, 0), point(0, 100), [10, 30, 0])
  expect is_at(surface.at(point(0, 0)), -10, 0)
  expect is_at(surface.at(point(1, 0.5)), 30, 50)
  expect is_at(surface.at(point(0.3, 1)), 0, 100)
}

test "a place beyond the edge is drawn on the edge" {
  surface = spindle(point(0, 0), point(0, 100), [10, 30, 0])
  expect surface.at(point(1.7, -2)) == surface.at(point(1, 0))
}
