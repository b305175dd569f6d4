// Finds what can still be read in damaged text.
import json
import ./card { Card }
import ./gradebook { Gradebook }

// Damage may leave text that isn't even JSON, so each card is then looked for by its own braces.
pub fn read_gradebook(text: Str) -> Gradebook {
  whole = json.try_decode<Gradebook>(text)
  if whole is some(book) and not book.cards.is_empty() { return book }

  cards = braced_parts(text).filter_map(part => json.try_decode<Card>(part))
  Gradebook { cards, is_damaged: whole is none or not cards.is_empty() }
}

// A card holds answers, which hold questions, specimens and families in turn.
const card_depth = 5

// A brace pairs with the nearest one that's still open, so a stray one can't upset another card's.
// Parts that nest deeper than a card are left out, or a file of braces would take minutes to read.
pub fn braced_parts(text: Str) -> List<Str> {
  var parts = List<Str>(), open = List<Int>()
  for at, byte in text.bytes {
    if byte == '{' { open.push(at) }
    if open.size > card_depth { open.remove(0) }
    if byte == '}' and open.pop() is some(start) { parts.push(text[start..=at]) }
  }

  parts
}
