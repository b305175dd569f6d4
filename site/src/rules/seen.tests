import ./samples { sample }

test "a specimen is counted apart from its cousins, and keeps its place in what's saved" {
  var seen = Seen()
  last = Specimen {
    ..sample(:acorn),
    family: Family { form: :acorn, hue: :earth, pattern: :tiles },
  }

  for specimen in [sample(:coil), sample(:stag).cousin(:outline), last.cousin(:markings)] {
    seen.add(specimen)
  }

  expect seen.has(sample(:coil)) and not seen.has(sample(:stag))
  expect [0, 216, 539].map(at => seen.families[at]) == [1, 16, 2]
  expect json.decode<Seen>(json.encode(seen)) == seen
}

test "two counts add up, even within a family" {
  var ours = Seen(), theirs = Seen()
  ours.add(sample(:coil))
  theirs.add(sample(:coil).cousin(:color))
  theirs.add(sample(:stag))
  ours.add_all(theirs)
  expect ours.families.filter(byte => byte != 0) == [5, 1]
}
