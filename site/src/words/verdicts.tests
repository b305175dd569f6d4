import ../rules/question { Gap }
import ../rules/samples { marked }

test "the summary only speaks of a fall when there was one" {
  (marks, near, far) =
    each(("yn", 100, "fell to 0"), ("ny", 0, "rose to 100"), ("yy", 100, "was also 100"))
  expect curve_summary(marked(:color, [0, 20], marks))
    == "Your accuracy was {near}% with 0–1 slides in between, and {far}% with 14–29."
}

fn summary_of(outline: Str, color: Str, markings: Str) -> Text {
  gaps: List<Gap> = [0, 3, 9, 20]
  fading_summary(
    marked(:outline, gaps, outline)
      + marked(:color, gaps, color)
      + marked(:markings, gaps, markings)
  )
}

expect summary_of("yyyy", "yyyy", "yyyy") == "Nothing faded. Outline, color and markings all held."
expect summary_of("yyyn", "yyyy", "yynn") == "Markings faded first, at gaps of 6–13."
expect summary_of("yyyn", "yyyy", "yyyn") == "Outline and markings faded first, at gaps of 14–29."

expect summary_of("ynnn", "ynnn", "ynnn")
  == "Outline, color and markings faded together, at gaps of 2–5."

expect summary_of("yyyy", "nnnn", "yyyy") == "Color started out weak, even at gaps of 0–1."

test "a feature that's right at the longer gaps isn't said never to have been learned" {
  expect summary_of("yyyy", "nnyy", "yyyy") == "Color started out weak, even at gaps of 0–1."
}

test "only a large difference is put down to tiredness" {
  (marks, opening) =
    each(("yyyyyynnnnny", "It looks"), ("nnnyyynnyyyy", "Quite"), ("yyyyyyyyyyyn", "There's no"))
  expect stamina_summary(marked(:color, [0; 12], marks)).starts_with(opening)
}

test "one miss in nine pooled lessons isn't called flawless" {
  expect not comment(Tally { right: 215, asked: 216 }.percent()).starts_with("Flawless")
  expect comment(Tally { right: 216, asked: 216 }.percent()).starts_with("Flawless")
}

test "two slips in color, in a lesson of 24 questions, aren't reported as forgetting" {
  gaps: List<Gap> = [0, 1, 2, 5, 6, 13, 14, 29]
  answers = marked(:outline, gaps, "yyyyyyyy")
    + marked(:color, gaps, "yyyyynyn")
    + marked(:markings, gaps, "yyyyyyyy")
  expect fading_summary(answers)
    == "Too early to tell. Color may have faded first, at gaps of 6–13."
  expect fate_of(answers, :color) == "May have faded at 6–13"
  expect curve_summary(answers)
    == "Your accuracy was 100% with 0–1 slides in between, and 83% with 14–29. Chance could explain the difference."
}
