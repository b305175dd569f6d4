import ../rules/samples { marked }

test "the summary only speaks of a fall when there was one" {
  (marks, near, far) =
    each(("yn", 100, "fell to 0"), ("ny", 0, "rose to 100"), ("yy", 100, "was also 100"))
  expect curve_summary(marked(:color, [0, 20], marks))
    == "Your accuracy was {near}% with 0–1 slides in between, and {far}% with 14–29."
}
