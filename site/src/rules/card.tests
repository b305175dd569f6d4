import ./recent { Recent }
import ./samples { marked }
import ./scheduler { Length, weave }
import ./seen { Seen }
import ./shape { has_lesson_shape }

test "at every moment of a lesson, its early card has the first 12 or 24 answers, or there's none" (
  seed: u16,
  length: Length,
) {
  set_time_limit(120s)
  now = Clock.now()
  var sitting = Sitting(weave(length, seed, Recent {})), given = List<Answer>()
  while given.size < length.question_count() {
    size = if given.size < 12 { 0 } else if given.size < 24 { 12 } else { 24 }
    expected: Card? = if size > 0 {
      Card { finished_at: now, answers: given[..size].list() }
    } else {
      none
    }

    expect early_card_size(sitting) == size and early_card_for(sitting, now) == expected
    if expected is some(card) and given.size == size { expect has_lesson_shape(card.answers) }

    if sitting.slide() is :quiz(question) and sitting.awaits_answer() {
      sitting.pick(:left)
      given.push(Answer { position: sitting.position, question, picked: :left })
    } else {
      expect sitting.advance(Recent {}, Seen(), seed)
    }
  }

  expect early_card_for(sitting, now) is none and card_for(sitting, now)?.answers == given
}

test "a full gradebook drops its oldest card" {
  start = Clock.now()
  var book = Gradebook {}
  for minute in 0..=50 {
    book.add(Card { finished_at: start + 1m * minute, answers: [] })
  }

  expect book.cards.size == 50
  expect book.cards[0].finished_at == start + 50m and book.cards[49].finished_at == start + 1m
}

test "a new card is kept though 50 are dated later, and the oldest of those goes, wherever it is" {
  now = Clock.now()
  later =
    List.filled_by(50, at => Card { finished_at: now + 24h * (1 + (at + 7) % 50), answers: [] })
  var book = Gradebook { cards: later }
  book.add(Card { finished_at: now, answers: [] })
  expect newest_first(book.cards).map(card => card.finished_at)
    == List.filled_by(49, at => now + 24h * (50 - at)) + [now]
}

test "cards are one card only if both their times and their answers are the same" {
  card = Card { finished_at: Clock.now(), answers: marked(:color, [0], "y") }
  missed = Card { ..card, answers: marked(:color, [0], "n") }
  later = Card { ..card, finished_at: card.finished_at + 1ms }
  expect newest_first([card, missed, card, later]) == [later, card, missed]
}

test "a gradebook that's cut off, or has lost a byte anywhere, loses no card but the one it's in" {
  cards = ["yn", "ny", "nn"].map(marks => Card {
    finished_at: Clock.now(),
    answers: marked(:color, [0, 20], marks),
  })

  text = json.encode(Gradebook { cards })
  spans = cards.map(card => {
    start = text.find_bytes(json.encode(card).bytes) else panic("it was just written")
    (card, start, start + json.encode(card).size)
  })

  expect read_gradebook(text) == Gradebook { cards }
  for at in 0..text.size {
    before = spans.filter(((_, _, end)) => end <= at).map(span => span.0)
    after = spans.filter(((_, start, _)) => start > at).map(span => span.0)
    expect read_gradebook(text[..at]) == Gradebook { cards: before, is_damaged: true }
    expect read_gradebook(text[..at] + "#" + text[at + 1..])
      == Gradebook { cards: before + after, is_damaged: true }
  }
}

expect read_gradebook(json.encode(Gradebook {})) == Gradebook {}

test "any text at all can be read as a gradebook" (text: Str) {
  expect read_gradebook(text).cards.is_empty()
}
