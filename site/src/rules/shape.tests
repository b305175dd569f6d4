import ./question { Gap, Question }
import ./samples { card_on }

test "the card of any real lesson has a lesson's shape" (day: u16, length: Length) {
  expect has_lesson_shape(card_on(day, 7, length.question_count()).answers)
}

test "a card with no answers, or with any one missing or repeated, has no lesson's shape" {
  answers = card_on(1, 7, 24).answers
  at = each(0..24)
  expect not has_lesson_shape(answers[..at].list() + answers[at + 1..])
  expect not has_lesson_shape(answers[..=at].list() + answers[at..])
  expect has_lesson_shape(answers[..at]) == (at == 12)
}

// Rounds of questions with these gaps, which are too far apart for any two to share a slide.
fn spaced(gaps: [Gap]) -> List<Answer> {
  real = card_on(1, 0, 36).answers
  List.filled_by(gaps.size, at => {
    question = Question { ..real[at].question, gap: gaps[at], feature: Feature.all[at / 4 % 3] }
    Answer { position: 40 * (at + 1), question, picked: :left }
  })
}

const three_rounds: List<Gap> = [0, 3, 9, 20, 29, 1, 2, 6, 13, 5, 0, 14]

test "a card with just one flaw has no lesson's shape" {
  var answers = spaced(three_rounds)
  expect has_lesson_shape(answers)
  match each(0..10) {
    // Each band is still asked about each feature once, but one gets two questions ahead.
    0 => {
      (fourth, sixth) = (answers[3].question, answers[5].question)
      answers[3].question = sixth
      answers[5].question = fourth
    }
    1 => answers[0].question.gap = 2
    // Each feature is still asked about four times, but not once in each band.
    2 => {
      answers[0].question.feature = :color
      answers[4].question.feature = :outline
    }
    3 => answers[11].question.specimen = answers[0].question.specimen
    // The gap reaches back to before the first slide.
    4 => answers[0].position = 0
    // It reaches back to a question.
    5 => answers[1].position = 44
    // It reaches back to the slide on which another specimen was studied.
    6 => answers[1].position = 43
    // Two questions are on one slide, or out of order.
    7 => answers[1].position = 40
    8 => answers[1].position = 20
    else => answers[11].position = 1_000_000_000
  }

  expect not has_lesson_shape(answers)
}

test "a gap may reach back to the first slide, and the last question may follow 540 specimens" {
  var answers = spaced(three_rounds)
  answers[0].position = 1
  answers[11].position = 551
  expect has_lesson_shape(answers)
  answers[11].position = 552
  expect not has_lesson_shape(answers)
}
