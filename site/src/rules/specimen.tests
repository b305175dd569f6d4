test "there are 540 different families, a third of them of each kind" {
  families = all_families()
  expect families.size == 540 and Set.of(families).size == 540
  for kind in Kind.all {
    expect families.count(family => family.form.kind == kind) == 180
  }
}
