// The cards that a browser keeps.
import json { Json }
import ./card { Card }

// A card takes up to 9 KB, and a browser gives a site about 5 MB.
pub const max_cards = 50

// `is_damaged` says that some of what was saved couldn't be read.
pub data Gradebook { cards: List<Card> = [], is_damaged: Bool = false }
pub Gradebook is Json { skip is_damaged }

// Cards with the same time and answers are one card. Others that tie keep their order.
pub fn newest_first(cards: [Card]) -> List<Card> {
  claim every card: Card {
    result.count(other => other == card) == (if cards.has(card) { 1 } else { 0 })
  }

  claim every later in 0..result.size {
    every earlier in 0..later { result[earlier].finished_at >= result[later].finished_at }
  }

  var distinct = List<Card>()
  for card in cards { distinct.push_unique(card) }
  distinct.sorted_by(card => -card.finished_at.micros())
}

// The new card stays even if the others are all dated later, as they may be by another clock.
pub fn Gradebook.add(edit self, card: Card) {
  claim @cards == [card] + newest_first(old @cards).first_items(49)
  claim not @is_damaged

  @is_damaged = false
  @cards = newest_first(@cards)
  @cards.insert(0, card)
  @cards.truncate(max_cards)
}

// The gradebook as it would be with these cards saved too. The last of them was finished last.
pub fn Gradebook.adding(self, unsaved: [Card]) -> Gradebook {
  // Saving late brings back no card that another tab has removed.
  claim every card in result.cards { @cards.has(card) or unsaved.has(card) }

  // Nor does it cost a card, unless the gradebook is full of the latest and others at least as new.
  claim every card: Card {
    if (@cards.has(card) or unsaved.has(card)) and not result.cards.has(card) {
      result.cards.size == 50 and card != unsaved.last() and every other in result.cards {
        other == unsaved.last() or other.finished_at >= card.finished_at
      }
    }
  }

  claim result.is_damaged == @is_damaged

  latest = unsaved.last() else return self
  var book = Gradebook { cards: (@cards + unsaved).filter(card => card != latest) }
  book.add(latest)
  Gradebook { ..book, is_damaged: @is_damaged }
}

pub fn Gradebook.remove(edit self, unwanted: [Card]) {
  claim every card: Card {
    @cards.has(card) == ((old @cards).has(card) and not unwanted.has(card))
  }

  claim not @is_damaged

  @is_damaged = false
  @cards.retain(card => not unwanted.has(card))
}

// The card that's open counts even if it couldn't be saved, or another tab has erased it.
pub fn Gradebook.including(self, open: Card) -> List<Card> {
  claim result.count(card => card == open) == max(@cards.count(card => card == open), 1)
  claim result.filter(card => card != open) == @cards.filter(card => card != open)

  if @cards.has(open) { @cards } else { [open] + @cards }
}
