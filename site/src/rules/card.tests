test "a full gradebook drops its oldest card" {
  start = Clock.now()
  var book = Gradebook {}
  for minute in 0..=50 {
    book.add(Card { finished_at: start + 1m * minute, answers: [] })
  }

  expect book.cards.size == 50
  expect book.cards[0].finished_at == start + 50m and book.cards[49].finished_at == start + 1m
}
