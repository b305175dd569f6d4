// The file that carries a player's records from one browser to another.
import json { Json, RawJson }
import ./card { Card }
import ./recent { Recent }
import ./salvage { braced_parts }
import ./seen { Seen }
import ./shape { has_lesson_shape }

// The cards come last, so that a file that's cut short still has its count.
pub data Backup { seen: Seen?, recent: Recent, cards: List<Card> }
pub Backup is Json { is_saved = true }

// What could be read of a file, and how many of its cards couldn't be.
pub data Contents { readable: Backup, unreadable_count: Int }

// This is none if nothing at all can be read.
pub fn read_backup(text: Str) -> Contents? {
  claim if result is some(contents) {
    every card in contents.readable.cards { has_lesson_shape(card.answers) }
  }

  (found, card_count) = read_each_part(text) else salvage(text)
  cards = found.cards.filter(card => has_lesson_shape(card.answers))
  if cards.is_empty() and found.seen is none and found.recent.families.is_empty() { return none }
  Contents { readable: Backup { ..found, cards }, unreadable_count: card_count - cards.size }
}

// A backup whose parts are still unread, so that a bad one costs no other.
data Parts { seen: RawJson?, recent: RawJson?, cards: List<RawJson> }
Parts is Json

// Returns what could be decoded, and how many cards the file has in all.
fn read_each_part(text: Str) -> (Backup, Int)? {
  parts = try json.try_decode<Parts>(text)
  found = Backup {
    seen: json.try_decode<Seen>(parts.seen?.text() else ""),
    recent: json.try_decode<Recent>(parts.recent?.text() else "") else Recent {},
    cards: parts.cards.filter_map(card => json.try_decode<Card>(card.text())),
  }

  (found, parts.cards.size)
}

// The same for text that's no longer JSON, where a card is known by either of its fields' names.
fn salvage(text: Str) -> (Backup, Int) {
  var found = Backup { seen: none, recent: Recent {}, cards: [] }
  for part in braced_parts(text) {
    if json.try_decode<Card>(part) is some(card) { found.cards.push(card) }
    if json.try_decode<Seen>(part) is some(seen) { found.seen = seen }
    if json.try_decode<Recent>(part) is some(recent) and not recent.families.is_empty() {
      found.recent = recent
    }
  }

  named = max(mentions(text, `"finished_at"`), mentions(text, `"answers"`))
  card_count = max(named, found.cards.size)
  (found, card_count)
}

fn mentions(text: Str, name: Str) -> Int { text.split_text(name).list().size - 1 }
