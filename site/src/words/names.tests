import ../rules/samples { sample }

expect latin_name(sample(:coil).family) == "Gyrella fugax"
expect describe(sample(:stag).cousin(:color)) == "long-jawed stag beetle, crimson, with large spots"

test "no two families have the same name" {
  var names = Set<Text>()
  for form in Form.all {
    for hue in Hue.all {
      for pattern in Pattern.all { names.add(latin_name(Family { form, hue, pattern })) }
    }
  }

  expect names.size == 540
}

test "a cousin is described differently in just its own feature" (
  specimen: Specimen,
  changed: Feature,
) {
  for feature in Feature.all {
    differs = detail(specimen, feature) != detail(specimen.cousin(changed), feature)
    expect differs == (feature == changed)
  }
}
