// Several cards, taken together.
import ./card { Card }
import ./sitting { Answer }

pub fn pooled(cards: [Card]) -> List<Answer> {
  // Each answer is there as often as it's on the cards, and there's no other.
  claim every answer: Answer {
    result.count(other => other == answer)
      == cards.sum(card => card.answers.count(other => other == answer))
  }

  cards.flat_map(card => card.answers)
}

// The older half of some cards, and the newer half.
pub data Halves { earlier: List<Card>, later: List<Card> }

// The cards are newest first. Fewer than four are too few for a trend.
pub fn halves_of(cards: [Card]) -> Halves? {
  claim (result is none) == (cards.size < 4)

  // The halves are the same size, and only the middle card of an odd number is in neither.
  claim if result is some(halves) {
    middle = if cards.size % 2 == 1 { [cards[cards.size / 2]] } else { [] }
    halves.earlier.size == halves.later.size and halves.later + middle + halves.earlier == cards
  }

  if cards.size < 4 { return none }
  half = cards.size / 2
  Halves { earlier: cards.last_items(half).list(), later: cards.first_items(half).list() }
}
