// The record of one finished lesson.
import json { Json }
import ./question { Band }
import ./sitting { Answer, Sitting, count_in, is_always_even }

pub data Card { finished_at: Moment, answers: List<Answer> }
pub Card is Json

// The card of a whole lesson, which is made at its last answer.
pub fn card_for(sitting: Sitting, now: Moment) -> Card? {
  claim (result is not none)
    == (sitting.position == sitting.lesson.slides.size - 1 and not sitting.awaits_answer())
  claim if result is some(card) {
    card.answers == sitting.answers
      and card.finished_at == now
      and is_always_even(card.answers)
      and every band: Band {
        count_in(card.answers, band) == sitting.lesson.asked_in(band)
      }
  }

  if not sitting.has_last_answer() { return none }
  Card { finished_at: now, answers: sitting.answers }
}

// It takes this many questions to ask about each feature in each band. A card that stopped anywhere
// in between would be lopsided, and a hard feature could pass for forgetting.
pub const answers_per_set = 12

// How many answers the card would have if the lesson ended now, which is 0 if there are too few.
pub fn early_card_size(sitting: Sitting) -> Int {
  claim result % 12 == 0 and 0 <= result <= sitting.answers.size < result + 12

  sitting.answers.size / answers_per_set * answers_per_set
}

// The card of a lesson that ends before its last answer.
pub fn early_card_for(sitting: Sitting, now: Moment) -> Card? {
  claim (result is not none) == (sitting.answers.size >= 12 and card_for(sitting, now) is none)
  claim if result is some(card) {
    card.answers.size == early_card_size(sitting)
      and card.answers == sitting.answers[..card.answers.size]
      and card.finished_at == now
  }

  // A question that's still open is neither right nor missed.
  claim if result is some(card) and sitting.awaits_answer() {
    every answer in card.answers { answer.position < sitting.position }
  }

  size = early_card_size(sitting)
  if size == 0 or card_for(sitting, now) is not none { return none }
  Card { finished_at: now, answers: sitting.answers[..size].list() }
}

// Once the last answer has made a lesson's card, nothing can be picked, and it can't finish early.
pub proof fn a_whole_lesson_gets_no_second_card(sitting: Sitting, now: Moment, later: Moment) {
  require card_for(sitting, now) is not none
  claim not sitting.awaits_answer() and sitting.is_on_last_slide()
  claim early_card_for(sitting, later) is none
}
