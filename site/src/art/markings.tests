test "no two of the twelve kinds of markings have the same motif" {
  motifs = Pattern.all.flat_map(pattern => Variety.all.map(variety => motif(pattern, variety)))
  expect motifs.size == 12
  for shapes in motifs { expect motifs.count(other => other == shapes) == 1 }
}
