// What bringing in a file's cards would do, worked out before the player is asked.
import ./card { Card }
import ./gradebook { max_cards, newest_first }

// `own` has the player's cards as they were then. Of the cards that are left out for lack of room,
// `lost_count` are among those.
pub type Merge {
  own: List<Card>,
  pub readonly kept: List<Card>,
  pub readonly new_count: Int,
  pub readonly known_count: Int,
  pub readonly left_out_count: Int,
  pub readonly lost_count: Int,
}
  // No lesson is counted twice.
  claim every card: Card { @kept.count(other => other == card) <= 1 }
  claim @lost_count == @own.count(card => not @kept.has(card))

pub fn Merge.new(here: [Card], offered: [Card]) -> Merge {
  // No card is altered or made up.
  claim every card in result.kept { here.has(card) or offered.has(card) }

  // A card is only left out for 50 that are at least as new.
  claim result.kept.size <= 50
  claim every card: Card {
    if (here.has(card) or offered.has(card)) and not result.kept.has(card) {
      result.kept.size == 50
        and every other in result.kept { other.finished_at >= card.finished_at }
    }
  }

  // These are the dialog's figures.
  claim result.new_count == newest_first(offered).count(card => not here.has(card))
  claim result.known_count == newest_first(offered).count(card => here.has(card))
  claim result.left_out_count == newest_first(here).size + result.new_count - result.kept.size
  claim result.lost_count == newest_first(here).count(card => not result.kept.has(card))

  own = newest_first(here)
  distinct = newest_first(offered)
  new = distinct.filter(card => not here.has(card))
  kept = newest_first(own + new).first_items(max_cards).list()
  Merge {
    new_count: new.size,
    known_count: distinct.size - new.size,
    left_out_count: own.size + new.size - kept.size,
    lost_count: own.count(card => not kept.has(card)),
    own,
    kept,
  }
}

// The cards to save in place of `here`. This is none if those aren't the cards that the merge was
// worked out from.
pub fn Merge.applied_to(self, here: [Card]) -> List<Card>? {
  claim (result is not none) == (newest_first(here) == @own)
  claim if result is some(cards) { cards == @kept }

  // It costs the player just as many cards as they were told, whatever has happened since.
  claim if result is some(cards) {
    newest_first(here).count(card => not cards.has(card)) == @lost_count
  }

  if newest_first(here) == @own { @kept } else { none }
}
