// What's kept in the browser between visits: the cards, the count of specimens and the list of
// families. Each is a record, and is only reached through that, and never through its slot.
import storage
import ./record { record }
import ./rules/backup { Backup }
import ./rules/card { Card }
import ./rules/gradebook { Gradebook, max_cards, newest_first }
import ./rules/merge { Merge }
import ./rules/recent { Recent }
import ./rules/salvage { read_gradebook }
import ./rules/seen { Seen }
import ./rules/specimen { Family, Specimen }

live card_slot = storage.slot(
  "gradebook",
  Gradebook {},
  from_text: read_gradebook,
  on.outside_change: settle_cards(),
)

// Unsaved cards are in the order that they were finished.
live card_record =
  record("gradebook", @card_slot, List<Card>(), (saved, unsaved) => saved.adding(unsaved))

live count_slot = storage.slot("seen", Seen())
live count_record = record("seen", @count_slot, Seen(), Seen.adding)

// A file's families only fill any room that's left, so they wait apart from those that were met.
data UnsavedFamilies { met: Recent = Recent {}, offered: Recent = Recent {} }

live family_slot = storage.slot("recent", Recent {})

live family_record = record(
  "recent",
  @family_slot,
  UnsavedFamilies {},
  (saved, unsaved) => saved.adding(unsaved.met, unsaved.offered),
)

// The cards to show the player, saved or not.
pub live listed_cards = newest_first(@card_record.value.cards)

// The cards that erasing, a file or a merge has to account for. Beside those that are listed, they
// include any that an unsaved card has pushed off a full list, since those aren't gone yet.
pub live held_cards = newest_first(@card_record.saved.cards + @card_record.unsaved)

pub live has_damaged_cards = @card_record.saved.is_damaged

// The cards that an open report can pool.
pub fn cards_including(open: Card) -> List<Card> { @card_record.value.including(open) }

pub fn is_unsaved(card: Card) -> Bool { @card_record.unsaved.has(card) }

pub fn read_cards_again() { @card_record.read_again() }

// Another tab may have saved one of this tab's cards, from a file, and is then free to remove it.
fn settle_cards() {
  saved = @card_record.saved.cards
  @card_record.set_unsaved(@card_record.unsaved.filter(card => not saved.has(card)))
}

pub fn add_card(card: Card) { _ = @card_record.add(unsaved => unsaved.push(card)) }

// Returns false, and removes nothing, if the browser won't save what's left.
pub fn remove_cards(unwanted: [Card]) -> Bool {
  read_cards_again()
  var book = copy @card_record.saved
  book.remove(unwanted)
  waiting = @card_record.unsaved.filter(card => not unwanted.has(card))

  // This may have made room for the unsaved cards, but they mustn't cost any other its place.
  if book.cards.size + waiting.size <= max_cards and @card_record.save(book.adding(waiting)) {
    return true
  }

  if book.cards != @card_record.saved.cards and not @card_record.save(book) { return false }
  @card_record.set_unsaved(waiting)
  true
}

pub fn erase_cards() { @card_record.clear() }

pub live seen = @count_record.value
pub live recent = @family_record.value
pub live has_lost_track = @count_record.is_unreadable or @family_record.is_unreadable

// This is done at every slide, so it leaves out the cards, which are large and no lesson needs.
pub fn read_count_and_families_again() {
  @family_record.read_again()
  @count_record.read_again()
}

pub fn remember(family: Family) { _ = @family_record.add(unsaved => unsaved.met.add(family)) }

pub fn count(specimen: Specimen) { _ = @count_record.add(unsaved => unsaved.add(specimen)) }

// An empty count keeps its room in storage, so it's only cleared if it can't be saved.
pub fn count_afresh() {
  if not @count_record.save(Seen()) { @count_record.clear() }
}

pub fn retry_count_and_families() {
  @count_record.retry()
  @family_record.retry()
}

// Nothing says when there's room again, and another tab's lessons can only avoid what's saved. No
// lesson depends on the cards, so those wait for the next change to the gradebook.
task wait_for_room {
  run while @count_record.is_waiting or @family_record.is_waiting

  loop {
    await sleep(1s)
    retry_count_and_families()
  }
}

// A count that's damaged is left out, so that the next browser knows that specimens may return.
pub fn backup() -> Backup {
  read_count_and_families_again()
  read_cards_again()
  Backup {
    seen: if @count_record.is_unreadable { none } else { @seen },
    recent: @recent,
    cards: @held_cards,
  }
}

pub fn plan_merge(offered: [Card]) -> Merge {
  read_cards_again()
  Merge(@held_cards, offered)
}

pub type Outcome = saved | cards_unsaved | count_unsaved

// The count goes first, so that no card is ever here without it.
pub fn bring_in(offered: Backup, merge: Merge) -> Outcome {
  if offered.seen is some(theirs) and not @count_record.add(unsaved => unsaved.add_all(theirs)) {
    return :count_unsaved
  }

  are_cards_saved = save_merged(merge)
  _ = @family_record.add(unsaved => unsaved.offered.fill_from(offered.recent))
  if are_cards_saved { :saved } else { :cards_unsaved }
}

fn save_merged(merge: Merge) -> Bool {
  read_cards_again()
  cards = merge.applied_to(@held_cards) else return false
  @card_record.save(Gradebook { cards })
}
