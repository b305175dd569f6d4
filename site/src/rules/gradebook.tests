import ./samples { marked }

test "a full gradebook drops its oldest card" {
  start = Clock.now()
  var book = Gradebook {}
  for minute in 0..=50 {
    book = book.adding([Card { finished_at: start + 1m * minute, answers: [] }])
  }

  expect book.cards.size == 50
  expect book.cards[0].finished_at == start + 50m and book.cards[49].finished_at == start + 1m
}

test "a new card is kept though 50 are dated later, and the oldest of those goes, wherever it is" {
  now = Clock.now()
  later =
    List.filled_by(50, at => Card { finished_at: now + 24h * (1 + (at + 7) % 50), answers: [] })
  book = Gradebook { cards: later }.adding([Card { finished_at: now, answers: [] }])
  expect newest_first(book.cards).map(card => card.finished_at)
    == List.filled_by(49, at => now + 24h * (50 - at)) + [now]
}

test "cards are one card only if both their times and their answers are the same" {
  card = Card { finished_at: Clock.now(), answers: marked(:color, [0], "y") }
  missed = Card { ..card, answers: marked(:color, [0], "n") }
  later = Card { ..card, finished_at: card.finished_at + 1ms }
  expect newest_first([card, missed, card, later]) == [later, card, missed]
}
