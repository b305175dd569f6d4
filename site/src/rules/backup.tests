import ./samples { all_but, card_on, families_of }

fn sample_backup() -> Backup {
  Backup {
    seen: all_but(families_of(:shell)),
    recent: Recent { families: families_of(:beetle).first_items(3).list() },
    cards: [card_on(3, 7, 12), card_on(2, 9, 12), card_on(1, 11, 12)],
  }
}

test "a file reads back as it was written, even if it's since been laid out in lines" {
  backup = sample_backup()
  text = if each(true, false) { json.encode(backup) } else { json.pretty(json.encode(backup)) }
  expect read_backup(text) == Contents { readable: backup, unreadable_count: 0 }
}

test "each item that isn't a lesson's card is counted, and costs no other" {
  backup = sample_backup()
  short = Card { ..backup.cards[0], answers: backup.cards[0].answers[..11].list() }
  text = json.encode(backup).replace(`"cards":[`, `"cards":[null,7,{},` + json.encode(short) + ",")
  expect read_backup(text) == Contents { readable: backup, unreadable_count: 4 }
}

test "a count or a list that's missing or wrong costs nothing else" {
  backup = sample_backup()
  junk = each(`"x":1`, `"NAME":null`, `"NAME":{"families":[1]}`, `"NAME":{"families":"AAAA"}`)
  text = json.encode(backup)
  for (name, written, readable) in [
    ("seen", json.encode(backup.seen), Backup { ..backup, seen: none }),
    ("recent", json.encode(backup.recent), Backup { ..backup, recent: Recent {} }),
  ] {
    expect read_backup(text.replace("\"{name}\":{written}", junk.replace("NAME", name)))
      == Contents { readable, unreadable_count: 0 }
  }
}

test "a file that's cut off, or has lost a byte, loses only the parts that the damage is in" {
  set_time_limit(120s)
  backup = sample_backup()
  text = json.encode(backup)

  // The stride keeps this quick.
  for at in 0..text.size by 13 {
    is_cut = at % 2 == 0
    damaged = text[..at] + (if is_cut { "" } else { "\n#" + text[at + 1..] })
    cards = backup.cards.filter(card => damaged.contains(json.encode(card)))
    seen = if damaged.contains(json.encode(backup.seen)) { backup.seen } else { none }
    recent = if damaged.contains(json.encode(backup.recent)) { backup.recent } else { Recent {} }
    contents = read_backup(damaged) else {
      expect is_cut and seen is none
      continue
    }

    expect contents.readable == Backup { seen, recent, cards }
    if not is_cut { expect contents.unreadable_count == 3 - cards.size }
  }
}

test "a file with nothing to read has no contents" (text: Str) { expect read_backup(text) is none }

expect read_backup(each("", `{}`, "[]", `{"cards":[]}`, `{"cards":[{"answers":[]}]}`)) is none
expect read_backup(json.encode(Backup { seen: Seen(), recent: Recent {}, cards: [] })) is not none

test "a file of 2 MB that's nearly all nested braces is read at once, with the card that's in it" {
  card = card_on(1, 7, 12)
  text = `{"a":`.repeat(330_000) + json.encode(card) + "}".repeat(330_000)
  expect braced_parts(text).sum(part => part.size) < 5 * text.size
  expect read_backup(text)?.readable.cards == [card]
}
