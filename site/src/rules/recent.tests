import ./scheduler { weave }

test "in lesson after lesson, a family only returns after 180 others" {
  var recent = Recent {}, taught = List<Family>()
  for seed in 0..20 {
    for slide in weave(:long, seed, recent).slides {
      :study(specimen) = slide else continue
      expect not taught.last_items(180).has(specimen.family)
      taught.push(specimen.family)
      recent.add(specimen.family)
    }
  }
}
