// The records of finished lessons.
import json { Json }
import ./sitting { Answer }

pub data Card { finished_at: Moment, answers: List<Answer> }
pub Card is Json

// A card takes up to 9 KB, and a browser gives a site about 5 MB.
const max_cards = 50

// The newest card is first.
pub data Gradebook { cards: List<Card> = [] }
pub Gradebook is Json

pub fn Gradebook.add(edit self, card: Card) {
  claim @cards == [card] + (old @cards).first_items(max_cards - 1)

  @cards.insert(0, card)
  @cards.truncate(max_cards)
}

// The card that's open counts even if it couldn't be saved, or another tab has erased it.
pub fn Gradebook.including(self, open: Card) -> List<Card> {
  if @cards.has(open) { @cards } else { [open] + @cards }
}
