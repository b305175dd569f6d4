// What the pause says about finishing early.
import ../rules/card { answers_per_set, early_card_size }
import ../rules/sitting { Sitting }

pub fn early_offer(sitting: Sitting) -> Text {
  (size, given) = (early_card_size(sitting), sitting.answers.size)
  if size == 0 {
    more = (answers_per_set - given).with_noun("more answer", "more answers")
    if sitting.lesson.question_count() == answers_per_set {
      return "This lesson is too short to finish early. Its card will be ready after {more}."
    }

    return "You can finish early after {more}, since a card needs {answers_per_set}."
  }

  offer = "If you finish early, your card will have {size} answers."
  if size == given { return offer }

  left_off = if given - size == 1 { "answer" } else { "{given - size}" }
  "{offer} It takes them in sets of {answers_per_set} to stay balanced, so your last {left_off} would be left off."
}
