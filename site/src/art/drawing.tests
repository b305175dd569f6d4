import ../rules/samples { sample }
import ../rules/specimen { Hue, Pattern }
import ./colors { coat_color }

test "all thirty outlines are different, and have only finite points" {
  var paths = Set<Text>()
  for form in Form.all {
    for variety in Variety.all {
      points = parts_of(form, variety).flat_map(edge_of)
      expect points.all(at => at.x.is_finite() and at.y.is_finite())
      paths.add(open_path(points))
    }
  }

  expect paths.size == 30
}

test "a cousin in markings is drawn with other markings, and nothing else changes" {
  for form in Form.all {
    for pattern in Pattern.all {
      original = Specimen { ..sample(form), family: Family { form, hue: :red, pattern } }
      (ours, theirs) = (draw(original).layers, draw(original.cousin(:markings)).layers)
      expect ours.size == theirs.size and ours != theirs
      for at, layer in ours { expect (layer != theirs[at]) == (layer.ink == :markings) }
    }
  }
}

test "a cousin in color has the same drawing in another paint" (original: Specimen) {
  expect draw(original.cousin(:color)) == draw(original)
  paints = Hue.all.flat_map(hue => Variety.all.map(variety => "{coat_color(hue, variety)}"))
  expect Set.of(paints).size == 12
}

test "a cousin in outline has another contour, at the same tilt" (original: Specimen) {
  (ours, theirs) = (draw(original), draw(original.cousin(:outline)))
  expect ours.tilt == theirs.tilt
  expect ours.layers.filter(layer => layer.ink == :coat)
    != theirs.layers.filter(layer => layer.ink == :coat)
}
