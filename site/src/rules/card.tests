import ./recent { Recent }
import ./scheduler { Length, weave }
import ./seen { Seen }
import ./shape { has_lesson_shape }

test "at every moment of a lesson, its early card has the first 12 or 24 answers, or there's none" (
  seed: u16,
  length: Length,
) {
  set_time_limit(120s)
  now = Clock.now()
  var sitting = Sitting(weave(length, seed, Recent {})), given = List<Answer>()
  while given.size < length.question_count() {
    size = if given.size < 12 { 0 } else if given.size < 24 { 12 } else { 24 }
    expected: Card? = if size > 0 {
      Card { finished_at: now, answers: given[..size].list() }
    } else {
      none
    }

    expect early_card_size(sitting) == size and early_card_for(sitting, now) == expected
    if expected is some(card) and given.size == size { expect has_lesson_shape(card.answers) }

    if sitting.slide() is :quiz(question) and sitting.awaits_answer() {
      sitting.pick(:left)
      given.push(Answer { position: sitting.position, question, picked: :left })
    } else {
      expect sitting.advance(Recent {}, Seen(), seed)
    }
  }

  expect early_card_for(sitting, now) is none and card_for(sitting, now)?.answers == given
}
