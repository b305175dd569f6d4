import ./samples { marked }

test "a gradebook that's cut off, or has lost a byte anywhere, loses no card but the one it's in" {
  cards = ["yn", "ny", "nn"].map(marks => Card {
    finished_at: Clock.now(),
    answers: marked(:color, [0, 20], marks),
  })

  text = json.encode(Gradebook { cards })
  spans = cards.map(card => {
    start = text.find_bytes(json.encode(card).bytes) else panic("it was just written")
    (card, start, start + json.encode(card).size)
  })

  expect read_gradebook(text) == Gradebook { cards }
  for at in 0..text.size {
    before = spans.filter(((_, _, end)) => end <= at).map(span => span.0)
    after = spans.filter(((_, start, _)) => start > at).map(span => span.0)
    expect read_gradebook(text[..at]) == Gradebook { cards: before, is_damaged: true }
    expect read_gradebook(text[..at] + "#" + text[at + 1..])
      == Gradebook { cards: before + after, is_damaged: true }
  }
}

expect read_gradebook(json.encode(Gradebook {})) == Gradebook {}

test "any text at all can be read as a gradebook" (text: Str) {
  expect read_gradebook(text).cards.is_empty()
}
