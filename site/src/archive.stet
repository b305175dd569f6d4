// What's kept in the browser between visits.
import storage
import ./rules/backup { Backup }
import ./rules/card { Card, Gradebook, newest_first, read_gradebook }
import ./rules/recent { Recent }
import ./rules/seen { Seen }
import ./rules/specimen { Family, Specimen }

live saved_gradebook = storage.slot("gradebook", Gradebook {}, from_text: read_gradebook)
pub live gradebook = @saved_gradebook.value
pub live cards = newest_first(@gradebook.cards)

live saved_recent = storage.slot("recent", Recent {})
pub live recent = @saved_recent.value

live saved_seen = storage.slot("seen", Seen())
pub live seen = @saved_seen.value

pub live has_lost_track = @saved_recent.is_unreadable or @saved_seen.is_unreadable

// A tab that's frozen doesn't hear what the others show.
pub fn catch_up() {
  @saved_recent.read_again()
  @saved_seen.read_again()
}

pub fn file(card: Card) { @saved_gradebook.change(book => book.add(card)) }

pub fn remove_cards(unwanted: [Card]) { @saved_gradebook.change(book => book.remove(unwanted)) }

pub fn erase_cards() { @saved_gradebook.set(Gradebook {}) }

pub fn remember(family: Family) { @saved_recent.change(met => met.add(family)) }

pub fn count_afresh() { @saved_seen.set(Seen()) }

pub fn count(specimen: Specimen) { @saved_seen.change(counted => counted.add(specimen)) }

// A count that's damaged is left out, so that the next browser knows that specimens may return.
pub fn backup() -> Backup {
  catch_up()
  @saved_gradebook.read_again()
  Backup { seen: if @saved_seen.is_unreadable { none } else { @seen }, recent: @recent, cards: @cards }
}
