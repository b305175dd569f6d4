import ./samples { marked }

// These are the two ends of each band.
const gaps: List<Gap> = [0, 1, 2, 5, 6, 13, 14, 29]

fn lesson_with(outline: Str, color: Str, markings: Str) -> List<Answer> {
  marked(:outline, gaps, outline) + marked(:color, gaps, color) + marked(:markings, gaps, markings)
}

test "each band's point has its score, at the mean of its gaps" {
  points = curve(marked(:color, gaps, "yyynnnny"))
  expect points.map(point => point.score.percent()) == [100, 50, 0, 50]
  expect points.map(point => point.mean_gap) == [0.5, 3.5, 9.5, 21.5]
}

test "no answers give no points and no verdict" {
  expect curve([]).is_empty() and first_to_fade([]) is none
}

test "the feature that faded first isn't always the one that was missed most" {
  answers = lesson_with("yyyynnnn", "yynynyyy", "yyyyyyyy")
  expect first_to_fade(answers) == Fading { band: :recent, features: [:color] }
  expect fades_in(answers, :outline) == Band.older
  expect fades_in(answers, :markings) is none
}

test "an early slip isn't forgetting, and nor is exactly three in four" {
  expect first_to_fade(lesson_with("nyyyyyyy", "yyyynyyy", "nnyyyyyy")) is none
}

test "features that fade in the same band are all named" {
  answers = lesson_with("yyyyyyyn", "yyyyyyyy", "yyyyyynn")
  expect first_to_fade(answers) == Fading { band: :distant, features: [:outline, :markings] }
}

test "the thirds of a lesson follow the order of its questions" {
  answers = marked(:color, [9, 0, 3, 20, 1, 4], "yyynnn")
  expect Third.all.map(third => tally(third_of(answers, third)).right) == [2, 1, 0]
}

test "an early slip doesn't bring forward a feature that faded late" {
  expect fades_in(marked(:color, gaps, "nyyyyynn"), :color) == Band.distant
}

test "the order of the answers makes no difference, and a band with none is passed over" {
  answers = marked(:color, [29, 0, 14, 1], "nyny")
  expect curve(answers).map(point => (point.band, point.score.percent()))
    == [(:fresh, 100), (:distant, 0)]
  expect first_to_fade(answers) == Fading { band: :distant, features: [:color] }
  expect by_exact_gap(answers).map(((gap, score)) => (gap, score.right))
    == [(0, 1), (1, 1), (14, 0), (29, 0)]
}
