// The records of finished lessons.
import json { Json }
import ./question { Band }
import ./sitting { Answer, Sitting, count_in, is_always_even }

pub data Card { finished_at: Moment, answers: List<Answer> }
pub Card is Json

// The card of a whole lesson, which is made at its last answer.
pub fn card_for(sitting: Sitting, now: Moment) -> Card? {
  claim (result is not none)
    == (sitting.position == sitting.lesson.slides.size - 1 and not sitting.awaits_answer())
  claim if result is some(card) {
    card.answers == sitting.answers
      and card.finished_at == now
      and is_always_even(card.answers)
      and every band: Band {
        count_in(card.answers, band) == sitting.lesson.asked_in(band)
      }
  }

  if not sitting.is_on_last_slide() or sitting.awaits_answer() { return none }
  Card { finished_at: now, answers: sitting.answers }
}

// It takes this many questions to ask about each feature in each band. A card that stopped anywhere
// in between would be lopsided, and a hard feature could pass for forgetting.
pub const answers_per_set = 12

// How many answers the card would have if the lesson ended now, which is 0 if there are too few.
pub fn early_card_size(sitting: Sitting) -> Int {
  claim result % 12 == 0 and 0 <= result <= sitting.answers.size < result + 12

  sitting.answers.size / answers_per_set * answers_per_set
}

// The card of a lesson that ends before its last answer.
pub fn early_card_for(sitting: Sitting, now: Moment) -> Card? {
  claim (result is not none) == (sitting.answers.size >= 12 and card_for(sitting, now) is none)
  claim if result is some(card) {
    card.answers.size == early_card_size(sitting)
      and card.answers == sitting.answers[..card.answers.size]
      and card.finished_at == now
  }

  // A question that's still open is neither right nor missed.
  claim if result is some(card) and sitting.awaits_answer() {
    every answer in card.answers { answer.position < sitting.position }
  }

  size = early_card_size(sitting)
  if size == 0 or card_for(sitting, now) is not none { return none }
  Card { finished_at: now, answers: sitting.answers[..size].list() }
}

// Once the last answer has made a lesson's card, nothing can be picked, and it can't finish early.
pub proof fn a_whole_lesson_gets_no_second_card(sitting: Sitting, now: Moment, later: Moment) {
  require card_for(sitting, now) is not none
  claim not sitting.awaits_answer() and sitting.is_on_last_slide()
  claim early_card_for(sitting, later) is none
}

// A card takes up to 9 KB, and a browser gives a site about 5 MB.
pub const max_cards = 50

// `is_damaged` says that some of what was saved couldn't be read.
pub data Gradebook { cards: List<Card> = [], is_damaged: Bool = false }
pub Gradebook is Json { skip is_damaged }

// Damage may leave text that isn't even JSON, so each card is then looked for by its own braces.
pub fn read_gradebook(text: Str) -> Gradebook {
  whole = json.try_decode<Gradebook>(text)
  if whole is some(book) and not book.cards.is_empty() { return book }

  cards = braced_parts(text).filter_map(part => json.try_decode<Card>(part))
  Gradebook { cards, is_damaged: whole is none or not cards.is_empty() }
}

// A card holds answers, which hold questions, specimens and families in turn.
const card_depth = 5

// A brace pairs with the nearest one that's still open, so a stray one can't upset another card's.
// Parts that nest deeper than a card are left out, or a file of braces would take minutes to read.
pub fn braced_parts(text: Str) -> List<Str> {
  var parts = List<Str>(), open = List<Int>()
  for at, byte in text.bytes {
    if byte == '{' { open.push(at) }
    if open.size > card_depth { open.remove(0) }
    if byte == '}' and open.pop() is some(start) { parts.push(text[start..=at]) }
  }

  parts
}

// Cards with the same time and answers are one card. Others that tie keep their order.
pub fn newest_first(cards: [Card]) -> List<Card> {
  claim every card: Card {
    result.count(other => other == card) == (if cards.has(card) { 1 } else { 0 })
  }

  claim every later in 0..result.size {
    every earlier in 0..later { result[earlier].finished_at >= result[later].finished_at }
  }

  var distinct = List<Card>()
  for card in cards { distinct.push_unique(card) }
  distinct.sorted_by(card => -card.finished_at.micros())
}

// The new card stays even if the others are all dated later, as they may be by another clock.
pub fn Gradebook.add(edit self, card: Card) {
  claim @cards == [card] + newest_first(old @cards).first_items(49)
  claim not @is_damaged

  @is_damaged = false
  @cards = newest_first(@cards)
  @cards.insert(0, card)
  @cards.truncate(max_cards)
}

// The gradebook as it would be with these cards saved too. The last of them was finished last.
pub fn Gradebook.adding(self, unsaved: [Card]) -> Gradebook {
  // Saving late brings back no card that another tab has removed.
  claim every card in result.cards { @cards.has(card) or unsaved.has(card) }

  // Nor does it cost a card, unless the gradebook is full of the latest and others at least as new.
  claim every card: Card {
    if (@cards.has(card) or unsaved.has(card)) and not result.cards.has(card) {
      result.cards.size == 50 and card != unsaved.last() and every other in result.cards {
        other == unsaved.last() or other.finished_at >= card.finished_at
      }
    }
  }

  claim result.is_damaged == @is_damaged

  latest = unsaved.last() else return self
  var book = Gradebook { cards: (@cards + unsaved).filter(card => card != latest) }
  book.add(latest)
  Gradebook { ..book, is_damaged: @is_damaged }
}

pub fn Gradebook.remove(edit self, unwanted: [Card]) {
  claim every card: Card {
    @cards.has(card) == ((old @cards).has(card) and not unwanted.has(card))
  }

  claim not @is_damaged

  @is_damaged = false
  @cards.retain(card => not unwanted.has(card))
}

// The card that's open counts even if it couldn't be saved, or another tab has erased it.
pub fn Gradebook.including(self, open: Card) -> List<Card> {
  claim result.count(card => card == open) == max(@cards.count(card => card == open), 1)
  claim result.filter(card => card != open) == @cards.filter(card => card != open)

  if @cards.has(open) { @cards } else { [open] + @cards }
}

pub fn pooled(cards: [Card]) -> List<Answer> {
  // Each answer is there as often as it's on the cards, and there's no other.
  claim every answer: Answer {
    result.count(other => other == answer)
      == cards.sum(card => card.answers.count(other => other == answer))
  }

  cards.flat_map(card => card.answers)
}

// The older half of some cards, and the newer half.
pub data Halves { earlier: List<Card>, later: List<Card> }

// The cards are newest first. Fewer than four are too few for a trend.
pub fn halves_of(cards: [Card]) -> Halves? {
  claim (result is none) == (cards.size < 4)

  // The halves are the same size, and only the middle card of an odd number is in neither.
  claim if result is some(halves) {
    middle = if cards.size % 2 == 1 { [cards[cards.size / 2]] } else { [] }
    halves.earlier.size == halves.later.size and halves.later + middle + halves.earlier == cards
  }

  if cards.size < 4 { return none }
  half = cards.size / 2
  Halves { earlier: cards.last_items(half).list(), later: cards.first_items(half).list() }
}
