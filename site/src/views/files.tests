import test_tabs { css, open_tab }
import ../rules/backup { Backup }
import ../rules/card { Card }
import ../rules/recent { Recent }
import ../rules/samples { all_but, card_on, families_of, file_of, run_of_cards }
import ../rules/seen { Seen }
import ../testing/pupil { begin_lesson }
import ../testing/steps {
  choose, dates_in, days_in, each_card_in, gradebook_with, news_in, saved_by, says, scores_in,
}
import ../testing/stored { all_stored, gradebook_text }

with test_tabs

test "a file has the readable cards, the count and the list, even those that another tab just saved" {
  tab = gradebook_with([])
  cards = [card_on(2, 7, 12), card_on(1, 20, 24)]
  (seen, recent) = (all_but(families_of(:shell)), Recent { families: families_of(:beetle) })
  damaged = gradebook_text(cards).replace(`"cards":[`, `"cards":[{"fin,`)
  tab.store(:local, "gradebook", damaged, is_heard: false)
  tab.store(:local, "seen", json.encode(seen), is_heard: false)
  tab.store(:local, "recent", json.encode(recent), is_heard: false)
  expect json.decode<Backup>(saved_by(tab)) == Backup { seen, recent, cards }
}

test "a damaged count isn't passed off as an empty one" {
  tab = gradebook_with([card_on(1, 7, 12)])
  tab.store(:local, "seen", `{"families":[1]}`)
  expect json.decode<Backup>(saved_by(tab)).seen is none
}

test "a file's cards only come in once that's agreed, read as they did, and never come in twice" {
  set_time_limit(120s)
  first = gradebook_with([card_on(3, 30, 36), card_on(2, 17, 24), card_on(1, 7, 12)], browser: "A")
  screens = each_card_in(first)
  file = saved_by(first)

  tab = open_tab("/", browser: "B")
  tab.click("Open the gradebook")
  choose(tab, file)
  expect says(tab, "Its cards: 3 new, 0 already here and 0 unreadable.")
  expect not says(tab, "won't fit") and not says(tab, "may return") and not says(tab, "dropped")
  tab.click("Cancel")
  expect scores_in(tab) == [] and all_stored(tab) == [] and news_in(tab) == ""

  choose(tab, file)
  tab.click("Bring it in")
  expect news_in(tab) == "The file has been brought in."
  for key in ["seen", "recent"] { expect tab.stored(:local, key) == first.stored(:local, key) }
  tab.reload()
  tab.click("Open the gradebook")
  expect each_card_in(tab) == screens and screens[2].contains("Jan 1, 2026")

  choose(tab, file)
  expect says(tab, "Its cards: 0 new, 3 already here and 0 unreadable.")
  tab.click("Bring it in")
  expect scores_in(tab) == ["30 of 36", "17 of 24", "7 of 12"]
}

test "of 60 cards the newest 50 are kept, and the dialog says so first" {
  set_time_limit(120s)
  tab = gradebook_with(run_of_cards(30, first: card_on(2, 7, 12), days_apart: 2))
  choose(tab, file_of(run_of_cards(30, days_apart: 2)))
  expect says(tab, "Its cards: 30 new, 0 already here") and says(tab, "the oldest 10 won't fit")
  expect says(tab, "You would lose 5 of the cards that you have here.")
  tab.click("Bring it in")
  days = ["Mar 1"]
    + List.filled_by(28, at => "Feb {28 - at}")
    + List.filled_by(21, at => "Jan {31 - at}")
  expect days_in(dates_in(tab)) == days
  tab.click("Back to the start")
  expect days_in(tab.texts(css(".past small"))) == days[..6]
}

test "the dialog doesn't speak of losing cards, if all those that won't fit are the file's" {
  set_time_limit(120s)
  tab = gradebook_with(run_of_cards(50, first: card_on(4, 7, 12)))
  before = dates_in(tab)
  choose(tab, file_of(run_of_cards(3)))
  expect says(tab, "the oldest 3 won't fit") and not says(tab, "lose")
  tab.click("Bring it in")
  expect dates_in(tab) == before
}

test "two cards with no lesson's shape are called unreadable, and the other two come in" {
  var cards = [1, 2, 3, 4].map(day => card_on(day, 10 + day, 24))
  cards[2].answers.pop()
  second = json.encode(cards[1])
  altered = second.replace("\"gap\":{cards[1].answers[0].question.gap},", `"gap":99,`)
  tab = gradebook_with([])
  choose(tab, file_of(cards).replace(second, altered))
  expect says(tab, "Its cards: 2 new, 0 already here and 2 unreadable.")
  tab.click("Bring it in")
  expect scores_in(tab) == ["14 of 24", "11 of 24"]
}

test "an empty file, a photograph and a file over 2 MB are refused, and change nothing" {
  set_time_limit(120s)
  tab = gradebook_with([card_on(1, 7, 12)])
  before = all_stored(tab)
  photograph: List<u8> = [0xff, 0xd8, 0xff, 0xe0] + List.filled_by(5000, at => u8.wrap(at * at))
  good = file_of([card_on(2, 8, 12)])
  for (contents, reason) in [
    (List<u8>(), "is empty"),
    (photograph, "Nothing in that file could be read"),
    (good.pad_end(2_000_001).into_bytes(), "over 2 MB"),
  ] {
    choose(tab, contents)
    expect news_in(tab).contains(reason) and tab.count(css("dialog")) == 0
    expect all_stored(tab) == before and scores_in(tab) == ["7 of 12"]
  }

  choose(tab, good.pad_end(2_000_000))
  expect says(tab, "1 new") and news_in(tab) == ""
}

test "the count and the list gain the file's, even if no card is new" {
  cards = [card_on(1, 7, 12)]
  tab = gradebook_with(cards)
  (shells, pods) = (families_of(:shell), families_of(:seedpod))
  tab.store(:local, "seen", json.encode(all_but(shells[..100].list() + pods)))
  tab.store(:local, "recent", json.encode(Recent { families: pods[..30].list() }))
  choose(tab, file_of(cards))
  tab.click("Bring it in")
  expect tab.stored(:local, "seen") == json.encode(all_but(shells[..100]))
  expect tab.stored(:local, "recent")
    == json.encode(Recent { families: pods[..30].list() + families_of(:beetle)[..150] })
}

test "a file whose count is spent leads to the usual warning, in every tab" {
  (tab, other) = (gradebook_with([]), open_tab("/"))
  choose(tab, file_of([], seen: all_but([])))
  tab.click("Bring it in")
  tab.click("Back to the start")
  chosen = if each(true, false) { tab } else { other }
  chosen.click("Begin the lesson")
  expect says(chosen, "You've been through the whole collection")
}

test "if a file's count can't be read, the dialog says so, and the count here is left alone" {
  tab = gradebook_with([])
  count = json.encode(all_but(families_of(:beetle)))
  tab.store(:local, "seen", count)
  choose(tab, file_of([card_on(1, 7, 12)]).replace(`"seen":{"families":"`, `"seen":{"families":"#`))
  expect says(tab, "1 new") and says(tab, "specimens may return")
  tab.click("Bring it in")
  expect scores_in(tab) == ["7 of 12"] and tab.stored(:local, "seen") == count
}

test "a byte that isn't text costs only the card that it's in" {
  var bytes = file_of([card_on(2, 8, 12), card_on(1, 7, 12)]).into_bytes()
  bytes[bytes.size - 100] = 0xff
  tab = gradebook_with([])
  choose(tab, bytes)
  expect says(tab, "1 new, 0 already here and 1 unreadable") and not says(tab, "may return")
}

test "the dialog says that a damaged card here will be dropped" {
  tab = gradebook_with([])
  tab.store(:local, "gradebook", `{"cards":[{"fin,` + json.encode(card_on(2, 7, 12)) + `]}`)
  choose(tab, file_of([card_on(1, 5, 12)]))
  expect says(tab, "What couldn't be read of your own cards will be dropped.")
  tab.click("Bring it in")
  expect scores_in(tab) == ["7 of 12", "5 of 12"]
}

test "a card that another tab saves while the dialog is open isn't lost without a word" {
  set_time_limit(120s)
  cards = run_of_cards(49)
  tab = gradebook_with(cards)
  choose(tab, file_of([card_on(70, 7, 12)]))
  expect says(tab, "1 new") and not says(tab, "won't fit")
  changed = gradebook_text([card_on(60, 12, 12)] + cards)
  tab.store(:local, "gradebook", changed, is_heard: each(true, false))
  tab.click("Bring it in")
  expect says(tab, "Another tab") and says(tab, "You would lose 1 of")
  if each(true, false) {
    tab.click("Cancel")
    expect all_stored(tab) == [("gradebook", changed)]
    return
  }

  tab.click("Bring it in")
  expect scores_in(tab).size == 50 and scores_in(tab)[..2] == ["7 of 12", "12 of 12"]
}

test "two tabs that bring in files at the same time keep both, and count a shared card once" {
  tabs = [gradebook_with([]), gradebook_with([])]
  for at, tab in tabs {
    choose(tab, file_of([card_on(1, 1, 12), card_on(at + 2, at + 2, 12)]))
  }

  for tab in tabs { tab.click("Bring it in") }
  expect says(tabs[1], "1 new, 1 already here")
  tabs[1].click("Bring it in")
  for tab in tabs { expect scores_in(tab) == ["3 of 12", "2 of 12", "1 of 12"] }
}

test "a lesson that's just finished is kept, though a file brought 50 cards from the future" {
  set_time_limit(120s)
  tab = gradebook_with([])
  choose(tab, file_of(run_of_cards(50, first: card_on(40_000, 7, 12)), seen: Seen()))
  tab.click("Bring it in")
  tab.click("Back to the start")
  var pupil = begin_lesson(tab, questions: 12)
  pupil.sit(12, (_, _) => true)
  tab.reload()
  tab.click("Open the gradebook")
  expect scores_in(tab) == List<Text>.filled(49, "7 of 12") + ["12 of 12"]
}

test "cards from the very ends of time come in, and open" {
  cards = [-(1 << 59), 1 << 59].map(micros => Card {
    ..card_on(1, if micros < 0 { 1 } else { 2 }, 12),
    finished_at: Moment.checked_from_micros(micros) else panic("it's in range"),
  })

  tab = gradebook_with([])
  choose(tab, file_of(cards))
  tab.click("Bring it in")
  tab.reload()
  tab.click("Open the gradebook")
  expect scores_in(tab) == ["2 of 12", "1 of 12"]
  expect each_card_in(tab).all(screen => screen.contains("Report card"))
}

test "a file brings back the cards that were erased, however often that's done" {
  tab = gradebook_with([3, 2, 1].map(day => card_on(day, day, 12)))
  dates = dates_in(tab)
  file = saved_by(tab)
  for _ in 0..2 {
    tab.click("Back to the start")
    tab.click("Erase them")
    tab.click("Erase")
    tab.click("Open the gradebook")
    choose(tab, file)
    expect says(tab, "Its cards: 3 new, 0 already here and 0 unreadable.")
    tab.click("Bring it in")
  }

  tab.reload()
  tab.click("Open the gradebook")
  expect scores_in(tab) == ["3 of 12", "2 of 12", "1 of 12"]
  expect dates_in(tab) == dates
}

test "the file is gradebook.json, and has the count, the list and the cards in that order" {
  card = card_on(1, 7, 12)
  tab = gradebook_with([card])
  tab.click("Save to a file")
  files = tab.downloads()
  expect files.map(file => file.name) == ["gradebook.json"]
  expect files[0].text()
    == [
      `{"seen":`, json.encode(Seen()), `,"recent":`, json.encode(Recent {}), `,"cards":[`,
      json.encode(card), `]}`,
    ].join("")
}
