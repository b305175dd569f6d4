// What's kept in the browser between visits.
import json
import storage
import ./rules/backup { Backup }
import ./rules/card { Card, Gradebook, max_cards, newest_first, read_gradebook }
import ./rules/merge { Merge }
import ./rules/recent { Recent }
import ./rules/seen { Seen }
import ./rules/specimen { Family, Specimen }
import ./writer { writer }

// The slots only read. Each has what's really saved, and what couldn't be is kept beside it.
live saved_gradebook = storage.slot(
  "gradebook",
  Gradebook {},
  from_text: read_gradebook,
  on.outside_change: settle_cards(),
)

live gradebook_writer = writer("gradebook")

// This tab's cards that the browser wouldn't take, in the order that they were finished.
pub var unsaved_cards: List<Card> = []
pub live gradebook = @saved_gradebook.value.adding(@unsaved_cards)
pub live cards = newest_first(@gradebook.cards)

// These include any that an unsaved card has pushed off a full list, since they aren't gone yet.
pub live all_cards = newest_first(@saved_gradebook.value.cards + @unsaved_cards)

live saved_recent = storage.slot("recent", Recent {})
live recent_writer = writer("recent")
var unsaved_recent = Recent {}

// A file's families only fill any room that's left, so they wait apart from those that were met.
var unsaved_offered = Recent {}
pub live recent = @saved_recent.value.adding(@unsaved_recent, @unsaved_offered)

live saved_seen = storage.slot("seen", Seen())
live seen_writer = writer("seen")
var unsaved_seen = Seen()
pub live seen = @saved_seen.value.adding(@unsaved_seen)

pub live has_lost_track = @saved_recent.is_unreadable or @saved_seen.is_unreadable

// A tab that's frozen doesn't hear what the others show.
pub fn catch_up() {
  @saved_recent.read_again()
  @saved_seen.read_again()
}

pub fn read_cards_again() { @saved_gradebook.read_again() }

// Another tab may have saved one of this tab's cards, from a file, and is then free to remove it.
fn settle_cards() {
  saved = @saved_gradebook.value.cards
  @unsaved_cards.retain(card => not saved.has(card))
}

// If the book is saved, the cards that are still unsaved are those in `left_over`.
fn save_cards(book: Gradebook, left_over: [Card] = []) -> Bool {
  if not @gradebook_writer.save(json.encode(book)) { return false }
  @unsaved_cards = left_over.list()
  read_cards_again()
  true
}

pub fn file(card: Card) {
  read_cards_again()
  @unsaved_cards.push(card)
  _ = save_cards(@gradebook)
}

// Returns false, and removes nothing, if the browser won't save what's left.
pub fn remove_cards(unwanted: [Card]) -> Bool {
  read_cards_again()
  var book = copy @saved_gradebook.value
  book.remove(unwanted)
  waiting = @unsaved_cards.filter(card => not unwanted.has(card))

  // This may have made room for the unsaved cards, but they mustn't cost any other its place.
  if book.cards.size + waiting.size <= max_cards and save_cards(book.adding(waiting)) {
    return true
  }

  if book.cards != @saved_gradebook.value.cards { return save_cards(book, left_over: waiting) }
  @unsaved_cards = waiting
  true
}

pub fn erase_cards() {
  @gradebook_writer.clear()
  @unsaved_cards = []
  read_cards_again()
}

fn save_recent() {
  @saved_recent.read_again()
  if not @recent_writer.save(json.encode(@recent)) { return }
  (@unsaved_recent, @unsaved_offered) = (Recent {}, Recent {})
  @saved_recent.read_again()
}

pub fn remember(family: Family) {
  @unsaved_recent.add(family)
  save_recent()
}

fn save_count() -> Bool {
  @saved_seen.read_again()
  if not @seen_writer.save(json.encode(@seen)) { return false }
  @unsaved_seen = Seen()
  @saved_seen.read_again()
  true
}

// An empty count keeps its room in storage, so it's only cleared if it can't be saved.
pub fn count_afresh() {
  if not @seen_writer.save(json.encode(Seen())) { @seen_writer.clear() }
  @unsaved_seen = Seen()
  @saved_seen.read_again()
}

pub fn count(specimen: Specimen) {
  @unsaved_seen.add(specimen)
  _ = save_count()
}

live is_count_unsaved = @unsaved_seen != Seen()
live is_recent_unsaved = @unsaved_recent != Recent {} or @unsaved_offered != Recent {}

pub fn save_again() {
  if @is_count_unsaved { _ = save_count() }
  if @is_recent_unsaved { save_recent() }
}

// Nothing says when there's room again, and another tab's lessons can only avoid what's saved.
task wait_for_room {
  run while @is_count_unsaved or @is_recent_unsaved

  loop {
    await sleep(1s)
    save_again()
  }
}

// A count that's damaged is left out, so that the next browser knows that specimens may return.
pub fn backup() -> Backup {
  catch_up()
  read_cards_again()
  Backup {
    seen: if @saved_seen.is_unreadable { none } else { @seen },
    recent: @recent,
    cards: @all_cards,
  }
}

pub fn plan_merge(offered: [Card]) -> Merge {
  read_cards_again()
  Merge(@all_cards, offered)
}

pub type Outcome = saved | cards_unsaved | count_unsaved

// The count goes first, so that no card is ever here without it.
pub fn bring_in(offered: Backup, merge: Merge) -> Outcome {
  if offered.seen is some(theirs) {
    @unsaved_seen.add_all(theirs)
    if not save_count() { return :count_unsaved }
  }

  are_cards_saved = save_merged(merge)
  @unsaved_offered.fill_from(offered.recent)
  save_recent()
  if are_cards_saved { :saved } else { :cards_unsaved }
}

fn save_merged(merge: Merge) -> Bool {
  read_cards_again()
  var book = Gradebook { cards: @all_cards }
  merge.apply(edit book) and save_cards(book)
}
