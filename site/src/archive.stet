// What's kept in the browser between visits.
import json
import storage
import ./rules/backup { Backup }
import ./rules/card { Card, Gradebook, newest_first, read_gradebook }
import ./rules/merge { Merge }
import ./rules/recent { Recent }
import ./rules/seen { Seen }
import ./rules/specimen { Family, Specimen }

live saved_gradebook = storage.slot("gradebook", Gradebook {}, from_text: read_gradebook)
pub live gradebook = @saved_gradebook.value
pub live cards = newest_first(@gradebook.cards)

live saved_recent = storage.slot("recent", Recent {})
pub live recent = @saved_recent.value

live saved_seen = storage.slot("seen", Seen())
pub live seen = @saved_seen.value

pub live has_lost_track = @saved_recent.is_unreadable or @saved_seen.is_unreadable

// A tab that's frozen doesn't hear what the others show.
pub fn catch_up() {
  @saved_recent.read_again()
  @saved_seen.read_again()
}

pub fn file(card: Card) { @saved_gradebook.change(book => book.add(card)) }

pub fn remove_cards(unwanted: [Card]) { @saved_gradebook.change(book => book.remove(unwanted)) }

pub fn count_cards_again() -> Int {
  @saved_gradebook.read_again()
  @cards.size
}

// A slot that saves over a damaged card leaves a copy of them all under the second key.
pub fn erase_cards() {
  @saved_gradebook.set(Gradebook {})
  for key in ["gradebook", "gradebook.replaced"] { _ = Storage.set(:local, key, none) }
  @saved_gradebook.read_again()
}

pub fn remember(family: Family) { @saved_recent.change(met => met.add(family)) }

pub fn count_afresh() { @saved_seen.set(Seen()) }

pub fn count(specimen: Specimen) { @saved_seen.change(counted => counted.add(specimen)) }

// A count that's damaged is left out, so that the next browser knows that specimens may return.
pub fn backup() -> Backup {
  catch_up()
  @saved_gradebook.read_again()
  Backup {
    seen: if @saved_seen.is_unreadable { none } else { @seen },
    recent: @recent,
    cards: @cards,
  }
}

pub fn plan_merge(offered: [Card]) -> Merge {
  @saved_gradebook.read_again()
  Merge(@gradebook.cards, offered)
}

pub type Outcome = saved | cards_unsaved | count_unsaved

// The count goes first, so that no card is ever here without it.
pub fn bring_in(offered: Backup, merge: Merge) -> Outcome {
  if offered.seen is some(theirs) {
    @saved_seen.change(counted => counted.add_all(theirs))
    if @saved_seen.has_failed { return :count_unsaved }
  }

  are_cards_saved = save_merged(merge)
  @saved_recent.change(met => met.fill_from(offered.recent))
  if are_cards_saved { :saved } else { :cards_unsaved }
}

fn save_merged(merge: Merge) -> Bool {
  before = @gradebook
  if not @saved_gradebook.change(book => merge.apply(edit book)) { return false }
  if not @saved_gradebook.has_failed {
    // A slot doesn't write a value that's encoded like the last, as one that only lost damage is.
    return not before.is_damaged or Storage.set(:local, "gradebook", json.encode(@gradebook))
  }

  // A slot holds on to a change that it couldn't save, and would slip it in with the next card.
  @saved_gradebook.change(book => book = before)
  false
}
