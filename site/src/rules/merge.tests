import random
import ./samples { marked }

fn card_of(day: Int, is_right: Bool) -> Card {
  answers = marked(:color, [0], if is_right { "y" } else { "n" })
  Card { finished_at: Moment.epoch() + 24h * day, answers }
}

// There are few enough days and marks for many cards to tie, or to be the same.
fn drawn_cards(most: Int, edit rng: random.Rng) -> List<Card> {
  List.filled_by(rng.between(0, most), _ => card_of(rng.below(45), rng.chance(0.5)))
}

test "a merge keeps what picking the newest card 50 times would" (seed: u32) {
  var rng = random.new(seed)
  (here, offered) = (drawn_cards(50, edit rng), drawn_cards(90, edit rng))
  var left = here + offered, picked = List<Card>(), left_out = List<Card>()
  while not left.is_empty() {
    newest = left.map(card => card.finished_at).max()
    next = copy left.first_where(card => card.finished_at == newest) else panic("it's one of them")
    left.retain(card => card != next)
    if picked.size < 50 { picked.push(next) } else { left_out.push(next) }
  }

  merge = Merge(here, offered)
  expect merge.kept == picked
  expect merge.new_count == (picked + left_out).count(card => not here.has(card))
  expect merge.known_count
    == (picked + left_out).count(card => here.has(card) and offered.has(card))
  expect merge.left_out_count == left_out.size
  expect merge.lost_count == left_out.count(card => here.has(card))

  // Bringing the same file in again changes nothing.
  expect Merge(merge.kept, offered).kept == merge.kept
}

test "in a tie for the last place, the player's own card stays" {
  here = List.filled_by(50, day => card_of(day, true))
  merge = Merge(here, [card_of(0, false)])
  expect merge.kept == here.reversed() and (merge.left_out_count, merge.lost_count) == (1, 0)
}

test "a merge isn't applied to cards that have changed since it was worked out" {
  merge = Merge([card_of(1, true)], [card_of(2, true)])
  expect merge.applied_to([card_of(1, true)]) == some([card_of(2, true), card_of(1, true)])
  expect merge.applied_to([card_of(3, true), card_of(1, true)]) is none
}
