import ./samples { sample }
import ./scheduler { weave }

test "in lesson after lesson, a family only returns after 180 others" {
  var recent = Recent {}, taught = List<Family>()
  for seed in 0..20 {
    for slide in weave(:long, seed, recent).slides {
      :study(specimen) = slide else continue
      expect not taught.last_items(180).has(specimen.family)
      taught.push(specimen.family)
      recent.add(specimen.family)
    }
  }
}

test "a family that's seen again moves to the front" {
  (coil, stag) = (sample(:coil).family, sample(:stag).family)
  var recent = Recent {}
  for family in [coil, stag, coil, coil] { recent.add(family) }
  expect recent.families == [coil, stag]
}
