import random
import ../rules/cabinet { one_of }
import ../rules/question { Gap, Question }
import ../rules/samples { marked }

test "the summary only speaks of a fall when there was one" {
  (marks, near, far) =
    each(("yynn", 100, "fell to 0"), ("nnyy", 0, "rose to 100"), ("yyyy", 100, "was also 100"))
  expect curve_summary(marked(:color, [0, 1, 14, 20], marks))
    == "Your accuracy was {near}% with 0–1 slides in between, and {far}% with 14–29."
}

fn summary_of(outline: Str, color: Str, markings: Str) -> Text {
  gaps: List<Gap> = [0, 3, 9, 20]
  fading_summary(
    marked(:outline, gaps, outline)
      + marked(:color, gaps, color)
      + marked(:markings, gaps, markings)
  )
}

expect summary_of("yyyy", "yyyy", "yyyy") == "Nothing faded. Outline, color and markings all held."
expect summary_of("yyyn", "yyyy", "yynn") == "Markings faded first, at gaps of 6–13."
expect summary_of("yynn", "yyyy", "yynn") == "Outline and markings faded first, at gaps of 6–13."

expect summary_of("yyyn", "yyyy", "yyyn")
  == "Too early to tell. Outline and markings may have faded first, at gaps of 14–29."

expect summary_of("yyyn", "yyyn", "yyyn")
  == "Too early to tell. Outline, color and markings may have faded together, at gaps of 14–29."

// All three faded at 2–5, but outline's fade isn't clear.
expect summary_of("ynyy", "ynnn", "ynnn") == "Color and markings faded first, at gaps of 2–5."

expect summary_of("ynnn", "ynnn", "ynnn")
  == "Outline, color and markings faded together, at gaps of 2–5."

expect summary_of("yyyy", "nnnn", "yyyy") == "Color started out weak, even at gaps of 0–1."

test "a feature that's right at the longer gaps isn't said never to have been learned" {
  expect summary_of("yyyy", "nnyy", "yyyy")
    == "Too early to tell. Color may have started out weak, even at gaps of 0–1."
  expect fate_of(marked(:color, [0, 3, 9, 20], "nnyy"), :color) == "May be weak from the start"
  expect fate_of(marked(:color, [0, 3, 9, 20], "nnny"), :color) == "Weak from the start"
}

test "only a large difference is put down to tiredness" {
  (marks, opening) =
    each(("yyyyyynnnnny", "It looks"), ("nnnyyynnyyyy", "Quite"), ("yyyyyyyyyyyn", "There's no"))
  expect stamina_summary(marked(:color, [0; 12], marks)).starts_with(opening)
}

test "one miss in nine pooled lessons isn't called flawless" {
  expect not comment(Tally { right: 215, asked: 216 }.percent()).starts_with("Flawless")
  expect comment(Tally { right: 216, asked: 216 }.percent()).starts_with("Flawless")
}

test "two slips in color, in a lesson of 24 questions, aren't reported as forgetting" {
  gaps: List<Gap> = [0, 1, 2, 5, 6, 13, 14, 29]
  answers = marked(:outline, gaps, "yyyyyyyy")
    + marked(:color, gaps, "yyyyynyn")
    + marked(:markings, gaps, "yyyyyyyy")
  expect fading_summary(answers)
    == "Too early to tell. Color may have faded first, at gaps of 6–13."
  expect fate_of(answers, :color) == "May have faded at 6–13"
  expect curve_summary(answers)
    == "Your accuracy was 100% with 0–1 slides in between, and 83% with 14–29. Chance could explain the difference."
}

// This is the textbook's formula, which the card doesn't use.
fn wilson(answers: [Answer], z: F64) -> (F64, F64) {
  n = F64(answers.size)
  p = F64(answers.count(answer => answer.picked == answer.question.side)) / n
  spread = z * (p * (1.0 - p) / n + z * z / (4.0 * n * n)).sqrt()
  center = p + z * z / (2.0 * n)
  ((center - spread) / (1.0 + z * z / n), (center + spread) / (1.0 + z * z / n))
}

// The answers of a short lesson, a longer one or a pool, from a player who has some knack for each
// feature, and may lose some of it with each band.
fn drawn_answers(seed: u32) -> List<Answer> {
  var rng = random.new(seed), answers = List<Answer>()
  per_dot = one_of([1, 2, 3, 5, 10, 30], edit rng)
  for feature in Feature.all {
    (knack, loss) = (one_of([0.5, 0.85, 1.0], edit rng), one_of([0.0, 0.0, 0.15], edit rng))
    for band in Band.all {
      for _ in 0..per_dot {
        mark = if rng.chance(knack - loss * F64(Int(band))) { "y" } else { "n" }
        answers += marked(feature, [one_of([band.shortest, band.longest], edit rng)], mark)
      }
    }
  }

  answers
}

test "a feature is said outright to have faded just when that's clear" (seed: u32) {
  answers = drawn_answers(seed)
  summary = fading_summary(answers).lower_ascii()
  var clear = List<Feature>()
  for feature in Feature.all {
    band = fades_in(answers, feature) else continue
    onward = answers.filter(
      answer => answer.question.feature == feature and answer.question.gap >= band.shortest
    )
    is_clear = wilson(onward, 1.96).1 < 0.75
    if is_clear { clear.push(feature) }
    expect fate_of(answers, feature).starts_with("May ") == not is_clear
  }

  first = first_to_fade(answers) else return
  certain = first.features.filter(feature => clear.has(feature))
  named = Feature.all.filter(feature => summary.contains(feature.name))
  expect named == (if certain.is_empty() { first.features } else { certain })
  expect summary.starts_with("too early to tell. ") == certain.is_empty()
  expect summary.contains(" may have ") == certain.is_empty()
}

test "the curve is said to fall or rise just when its first and last bars are apart" (seed: u32) {
  // Turning the gaps around makes a player who improves.
  answers = drawn_answers(seed).map(answer => {
    if seed % 2 == 0 { return answer }
    gap = Band.all[3 - Int(answer.question.band())].shortest
    Answer { ..answer, question: Question { ..answer.question, gap } }
  })

  near = wilson(answers.filter(answer => answer.question.gap <= 1), 1.2816)
  far = wilson(answers.filter(answer => answer.question.gap >= 14), 1.2816)
  summary = curve_summary(answers)
  expect summary.contains("fell to") == (far.1 < near.0)
  expect summary.contains("rose to") == (near.1 < far.0)
  expect summary.contains("Chance could") == (near != far and far.1 >= near.0 and near.1 >= far.0)
}

test "the sentence on fading agrees with the curve's, and with each feature's score" (seed: u32) {
  // This player seldom drops under 75%, so the curve often falls though no feature fades.
  var rng = random.new(seed), answers = List<Answer>()
  per_dot = one_of([1, 2, 3, 4, 10, 40], edit rng)
  for band in Band.all {
    usual = one_of([0, per_dot / 8, per_dot / 4], edit rng)
    for feature in Feature.all {
      misses = usual + (if rng.chance(0.05) { 1 } else { 0 })
      marks = "n".repeat(misses) + "y".repeat(per_dot - misses)
      answers += marked(feature, List.filled(per_dot, band.shortest), marks)
    }
  }

  summary = fading_summary(answers)
  has_fallen = curve_summary(answers).contains("fell to")
  have_all_held = Feature.all.all(feature => fate_of(answers, feature) == "Held to the end")
  expect summary.contains("Nothing faded") == (have_all_held and not has_fallen)
  expect summary.contains("Your accuracy fell") == (have_all_held and has_fallen)
  if not summary.contains("each still scored 75% or more at gaps of 14–29") { return }

  for feature in Feature.all {
    far = answers.filter(answer => answer.question.feature == feature and answer.question.gap >= 14)
    expect 4 * far.count(answer => answer.picked == answer.question.side) >= 3 * far.size
  }
}
