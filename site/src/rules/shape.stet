// What a card from elsewhere has to look like, to be taken for a lesson's.
import ./card { Card, early_card_for }
import ./findings { whole_rounds_are_level }
import ./question { Band }
import ./scheduler { Length }
import ./seen { family_count }
import ./sitting { Answer, Sitting, count_about, count_in, has_features_in_turn, is_always_even }
import ./specimen { Feature }

pub fn has_lesson_shape(answers: [Answer]) -> Bool {
  claim result
    == (answers.size is 12 | 24 | 36
      and is_always_even(answers)
      and has_features_level(answers)
      and has_own_slides(answers)
      and every answer in answers { answer.position < 540 + answers.size })

  Length.all.any(length => length.question_count() == answers.size)
    and keeps_bands_even(answers)
    and asks_features_equally(answers)
    and follows_slides(answers)
    // Each study slide takes a family, so no lesson has more of them than there are families. A
    // card draws a dot for every slide, and one with billions would hang the page.
    and answers.all(answer => answer.position < family_count + answers.size)
}

fn keeps_bands_even(answers: [Answer]) -> Bool {
  claim result == is_always_even(answers)

  for end in 0..=answers.size {
    if not Band.all.all(band => {
      Band.all.all(other => asked_in(answers[..end], band) <= asked_in(answers[..end], other) + 1)
    }) {
      return false
    }
  }

  true
}

fn asked_in(answers: [Answer], band: Band) -> Int {
  claim result == count_in(answers, band)

  answers.count(answer => answer.question.band() == band)
}

spec fn has_features_level(answers: [Answer]) -> Bool {
  every band: Band {
    every feature: Feature {
      12 * answers.count(answer => {
        answer.question.feature == feature and band.shortest <= answer.question.gap <= band.longest
      }) == answers.size
    }
  }
}

fn asks_features_equally(answers: [Answer]) -> Bool {
  claim result == has_features_level(answers)

  pairings = Band.all.size * Feature.all.size
  Band.all.all(band => {
    Feature.all.all(feature => {
      asked = answers.count(
        answer => answer.question.band() == band and answer.question.feature == feature
      )
      pairings * asked == answers.size
    })
  })
}

// The questions come in order, and test different specimens. Each gap reaches back to a slide that
// isn't a question's, and that no other gap reaches.
spec fn has_own_slides(answers: [Answer]) -> Bool {
  every at, answer in answers {
    studied_at = answer.position - answer.question.gap - 1
    studied_at >= 0 and every other_at, other in answers {
      other.position != studied_at
        and (if other_at < at {
          other.position < answer.position
            and other.question.specimen != answer.question.specimen
            and other.position - other.question.gap - 1 != studied_at
        })
    }
  }
}

// So that rule never turns away a card that was honestly earned.
pub proof fn real_answers_have_own_slides(sitting: Sitting) {
  claim has_own_slides(sitting.answers)
}

// Whenever a lesson is finished early, its card is as balanced as a whole lesson's.
pub proof fn early_cards_are_balanced(sitting: Sitting, card: Card) {
  require early_card_for(sitting, card.finished_at) == card
  claim is_always_even(card.answers)
  claim has_features_level(card.answers)
  claim has_own_slides(card.answers)

  prove every band: Band { 4 * count_in(card.answers, band) == card.answers.size } by {
    whole_rounds_are_level(sitting.answers, card.answers.size, band)
  }

  prove every band: Band {
    count_in(card.answers, band)
      == count_about(card.answers, band, :outline)
        + count_about(card.answers, band, :color)
        + count_about(card.answers, band, :markings)
  }
}

fn follows_slides(answers: [Answer]) -> Bool {
  claim result == has_own_slides(answers)

  for at, answer in answers {
    if answer.studied_at() < 0 or not answers[..at].all(earlier => can_precede(earlier, answer)) {
      return false
    }
  }

  true
}

fn can_precede(earlier: Answer, later: Answer) -> Bool {
  earlier.position < later.position
    and earlier.question.specimen != later.question.specimen
    and earlier.position != later.studied_at()
    and earlier.studied_at() != later.studied_at()
}
