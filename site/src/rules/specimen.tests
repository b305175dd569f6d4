test "there are 540 families, a third of them of each kind" {
  expect Form.all.size * Hue.all.size * Pattern.all.size == 540
  for kind in Kind.all { expect Form.all.count(form => form.kind == kind) == 5 }
}
