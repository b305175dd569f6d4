// The cards that a browser keeps.
import json { Json }
import ./card { Card }

// A card takes up to 9 KB, and a browser gives a site about 5 MB.
pub const max_cards = 50

// `is_damaged` says that some of what was saved couldn't be read. It isn't saved itself, so it ends
// when the cards are next saved and read back.
pub data Gradebook { cards: List<Card> = [], is_damaged: Bool = false }
pub Gradebook is Json { skip is_damaged }

// Cards with the same time and answers are one card. Others that tie keep their order.
pub fn newest_first(cards: [Card]) -> List<Card> {
  claim every card: Card {
    result.count(other => other == card) == (if cards.has(card) { 1 } else { 0 })
  }

  claim every later in 0..result.size {
    every earlier in 0..later { result[earlier].finished_at >= result[later].finished_at }
  }

  var distinct = List<Card>()
  for card in cards { distinct.push_unique(card) }
  distinct.sorted_by(card => -card.finished_at.micros())
}

// The gradebook as it would be with these cards saved too. The last of them was finished last.
pub fn Gradebook.adding(self, unsaved: [Card]) -> Gradebook {
  // The latest card stays even if the others are all dated later, as they may be by another clock.
  claim if unsaved.last() is some(latest) {
    result.cards
      == [latest] + newest_first((@cards + unsaved).filter(card => card != latest)).first_items(49)
  }

  // Saving late brings back no card that another tab has removed.
  claim every card in result.cards { @cards.has(card) or unsaved.has(card) }

  // Nor does it cost a card, unless the gradebook is full of the latest and others at least as new.
  claim every card: Card {
    if (@cards.has(card) or unsaved.has(card)) and not result.cards.has(card) {
      result.cards.size == 50 and card != unsaved.last() and every other in result.cards {
        other == unsaved.last() or other.finished_at >= card.finished_at
      }
    }
  }

  claim result.is_damaged == @is_damaged

  latest = unsaved.last() else return self
  var cards = newest_first((@cards + unsaved).filter(card => card != latest))
  cards.insert(0, latest)
  cards.truncate(max_cards)
  Gradebook { cards, is_damaged: @is_damaged }
}

pub fn Gradebook.remove(edit self, unwanted: [Card]) {
  claim every card: Card {
    @cards.has(card) == ((old @cards).has(card) and not unwanted.has(card))
  }

  claim @is_damaged == old @is_damaged

  @cards.retain(card => not unwanted.has(card))
}

// The card that's open counts even if it couldn't be saved, or another tab has erased it.
pub fn Gradebook.including(self, open: Card) -> List<Card> {
  claim result.count(card => card == open) == max(@cards.count(card => card == open), 1)
  claim result.filter(card => card != open) == @cards.filter(card => card != open)

  if @cards.has(open) { @cards } else { [open] + @cards }
}
