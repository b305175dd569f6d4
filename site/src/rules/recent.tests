import ./samples { families_of, sample }
import ./scheduler { weave }

test "in lesson after lesson, a family only returns after 180 others" {
  var recent = Recent {}, taught = List<Family>()
  for seed in 0..20 {
    for slide in weave(:long, seed, recent).slides {
      :study(specimen) = slide else continue
      expect not taught.last_items(180).has(specimen.family)
      taught.push(specimen.family)
      recent.add(specimen.family)
    }
  }
}

test "a family that's seen again moves to the front" {
  (coil, stag) = (sample(:coil).family, sample(:stag).family)
  var recent = Recent {}
  for family in [coil, stag, coil, coil] { recent.add(family) }
  expect recent.families == [coil, stag]
}

test "another list's families come after these, once each, and its oldest are left out" {
  (ours, theirs) = (families_of(:shell)[..177].list(), families_of(:beetle)[..5].list())
  var recent = Recent { families: ours }
  recent.fill_from(Recent { families: [theirs[0], ours[9], theirs[0]] + theirs[1..] })
  expect recent.families == ours + theirs[..3]
}

test "unsaved families come before the saved list, and a file's only fill any room after it" {
  (shells, beetles, pods) = (families_of(:shell), families_of(:beetle), families_of(:seedpod))
  saved = Recent { families: shells[..176].list() }
  met = Recent { families: [beetles[0], shells[0], beetles[1]] }
  expect saved.adding(met, Recent { families: pods }).families
    == met.families + shells[1..176] + pods[..2]
}
