// What the player is told before a file is brought in.
import ../rules/backup { Contents }
import ../rules/gradebook { max_cards }
import ../rules/merge { Merge }

// `is_damaged` says that some of the cards that are saved here couldn't be read.
pub fn forecast(contents: Contents, merge: Merge, is_damaged: Bool) -> Text {
  var sentences: List<Text> = [
    "Its cards: {merge.new_count} new, {merge.known_count} already here and {contents.unreadable_count} unreadable.",
  ]

  if merge.left_out_count > 0 {
    sentences.push(
      "The gradebook keeps {max_cards}, so the oldest {merge.left_out_count} won't fit."
    )
  }

  if merge.lost_count > 0 {
    sentences.push("You would lose {merge.lost_count} of the cards that you have here.")
  }

  if is_damaged {
    sentences.push("What couldn't be read of your own cards will be dropped.")
  }

  sentences.push(
    if contents.readable.seen is none {
      "Its count of specimens couldn't be read, so specimens may return."
    } else {
      "Its count of specimens will be added to yours, so the collection may run out sooner."
    }
  )

  sentences.join(" ")
}
