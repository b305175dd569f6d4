test "all thirty outlines are different, and have only finite points" {
  var paths = Set<Text>()
  for form in Form.all {
    for variety in Variety.all {
      points = parts_of(form, variety).flat_map(edge_of)
      expect points.all(at => at.x.is_finite() and at.y.is_finite())
      paths.add(open_path(points))
    }
  }

  expect paths.size == 30
}
