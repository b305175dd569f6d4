import json
import random
import test_tabs { css, open_tab, wait }
import ./rules/cabinet { one_of }
import ./rules/samples { card_marked, card_on, families_of, run_of_cards }
import ./rules/specimen { members_of, on_display }
import ./testing/pupil { Pupil, begin_lesson }
import ./testing/steps { attributes_in, has_no_cards, says_unreadable }
import ./testing/stored {
  gradebook_text, store_cards, stored_cards, stored_count, stored_families, tab_with_an_old_card,
  tab_with_two_cards,
}
import ./words/names { describe }

with test_tabs

test "an earlier card can be opened, alone or pooled with the others" {
  tab = tab_with_two_cards()
  expect tab.texts(css(".past strong")) == ["9 of 12", "3 of 12"]
  expect tab.is_visible("The gradebook keeps the newest 50 cards.")
  tab.click(css("strong", text: "3 of 12"))
  expect tab.texts(css(".large .value")) == ["100%", "0%", "0%", "0%"]
  expect tab.is_visible("Every question")
  tab.click("All 2 lessons")
  expect tab.texts(css(".score strong")) == ["12 of 24"]
  expect tab.texts(css(".large .value")) == ["100%", "50%", "50%", "0%"]
  expect not tab.is_visible("Every question")
}

test "an open card still counts once, after another tab has erased it" {
  tab = tab_with_two_cards()
  tab.click(css("strong", text: "3 of 12"))
  store_cards(tab, [card_marked("yyyy")])
  tab.click("All 2 lessons")
  expect tab.texts(css(".score strong")) == ["15 of 24"]
  tab.click("Back to the start")
  expect tab.texts(css(".past strong")) == ["12 of 12"]
}

test "cards are only erased once that's confirmed" {
  tab = tab_with_two_cards()
  tab.click("Erase them")
  tab.click("Cancel")
  expect tab.count(css(".past strong")) == 2
  tab.click("Erase them")
  tab.click("Erase")
  tab.reload()
  expect has_no_cards(tab)
}

test "the question says how many cards will be erased, and not just the six that are shown" {
  (saved, question) = each(
    (gradebook_text(run_of_cards(14)), "Erase all 14 of your report cards?"),
    (gradebook_text(run_of_cards(50)), "Erase all 50 of your report cards?"),
    (gradebook_text(run_of_cards(1)), "Erase your 1 report card?"),
    (
      gradebook_text(run_of_cards(1)).replace("finished_at", "x"),
      "Erase what couldn't be read of your report cards?",
    ),
  )

  tab = open_tab("/")
  tab.store(:local, "gradebook", saved)
  tab.click("Erase them")
  expect tab.is_visible(question)
  tab.click("Erase")
  expect has_no_cards(tab)
}

test "no more cards are erased than the question said, even if another tab has added one" {
  tab = tab_with_two_cards()
  tab.click("Erase them")
  three = stored_cards(tab) + [card_on(1, 7, 12)]
  store_cards(tab, three, is_heard: each(true, false))
  tab.click("Erase")
  expect tab.is_visible("Erase all 3 of your report cards?")
    and tab.has_text(css("dialog"), "Another tab")
  expect tab.stored(:local, "gradebook") == gradebook_text(three)
  tab.click("Erase")
  expect has_no_cards(tab)
}

test "a card with a gap of 99 is left out, with a notice, and the others are kept" {
  set_time_limit(120s)
  tab = open_tab("/")
  saved = gradebook_text(["yyyn", "yynn", "ynnn"].map(card_marked))
  at = saved.find_bytes(`"gap":20,"side":"left"},"picked":"right"}]},`.bytes)
    else panic("no such gap")
  tab.store(:local, "gradebook", saved[..at] + `"gap":99` + saved[at + 8..])
  tab.reload()
  expect tab.texts(css(".past strong")) == ["6 of 12", "3 of 12"] and says_unreadable(tab)
  tab.click(css("strong", text: "3 of 12"))
  tab.click("All 2 lessons")
  expect tab.texts(css(".score strong")) == ["9 of 24"]
  tab.click("Back to the start")
  tab.reload()
  expect says_unreadable(tab)

  var pupil = begin_lesson(tab, questions: 12)
  pupil.sit(12, (_, _) => true)
  tab.click("Back to the start")
  expect not says_unreadable(tab)
  tab.reload()
  expect tab.texts(css(".past strong")) == ["12 of 12", "6 of 12", "3 of 12"]
  expect not says_unreadable(tab)
}

test "a gradebook with no readable card is erased for good" {
  whole = gradebook_text([card_marked("yyyn")])
  tab = open_tab("/")
  tab.store(
    :local,
    "gradebook",
    each(whole.replace(`"gap":20`, `"gap":99`), "", "junk", whole[..200]),
  )
  tab.reload()
  expect says_unreadable(tab)
  tab.click("Erase them")
  expect tab.is_visible("Erase what couldn't be read of your report cards?")
  tab.click("Erase")
  tab.reload()
  expect not says_unreadable(tab) and has_no_cards(tab)
}

type Damage = intact | wrong_value | missing_field | not_a_card | overwritten | cut_short

fn damaged(card: Str, damage: Damage, edit rng: random.Rng) -> Text {
  from = rng.between(1, card.size - 2)
  match damage {
    :intact => card
    :wrong_value => card.replace(one_of(["coil", "color", "left", "2027"], edit rng), "other")
    :missing_field => card.replace(one_of([`"answers"`, `"gap"`, `"hue"`], edit rng), `"x"`)
    :not_a_card => one_of(["null", "7", "[]", `{}`, `"card"`, "#"], edit rng)
    :overwritten => {
      junk = one_of(["#", `#}`, `{#`, `#]}`, `#"`, `#[{`, `#}]}`, "é"], edit rng)
      card[..from] + junk + card[rng.between(from + 1, card.size - 1)..]
    }
    :cut_short => card[..from]
  }
}

test "however some cards are damaged, the rest are listed, and a notice stays until they're erased" {
  set_time_limit(480s)
  var rng = random.new(5)
  tab = open_tab("/")
  for _ in 0..60 {
    var pieces = List<Text>(), readable = List<Text>()
    for marks in ["yyyy", "yyyn", "yynn"].first_items(rng.between(1, 3)) {
      damage = if rng.chance(0.5) { Damage.intact } else { one_of(Damage.all, edit rng) }
      pieces.push(damaged(json.encode(card_marked(marks)), damage, edit rng))
      if damage == :intact {
        readable.push("{3 * marks.bytes.count(mark => mark == 'y')} of 12")
      }
    }

    tab.store(:local, "gradebook", `{"cards":[` + pieces.join(",") + `]}`)
    tab.reload()
    expect tab.texts(css(".past strong")) == readable
    expect says_unreadable(tab) == (readable.size < pieces.size)
    tab.click("Erase them")
    tab.click("Erase")
    expect not says_unreadable(tab) and has_no_cards(tab)
  }
}

test "a damaged record of what's been shown isn't dropped without a word, and costs no card" {
  tab = tab_with_two_cards()
  expect not tab.has_text(css("main"), "may return")
  tab.store(:local, each("recent", "seen"), `{"families":[1]}`)
  tab.reload()
  expect tab.has_text(css("main"), "may return") and tab.count(css(".past strong")) == 2
  tab.click("Begin the lesson")
  tab.reload()
  expect not tab.has_text(css("main"), "may return")
}

test "two tabs that sit lessons at the same time both keep their cards" {
  set_time_limit(120s)
  tabs = [open_tab("/"), open_tab("/")]
  for tab in tabs { begin_lesson(tab, questions: 12) }
  while tabs.any(tab => not tab.is_visible("Report card")) {
    for tab in tabs { tab.press("left") }
    wait(10s)
  }

  for tab in tabs { expect tab.is_visible("All 2 lessons") }
}

test "a specimen doesn't come back in a later lesson, even one that follows a reload" {
  set_time_limit(120s)
  tab = open_tab("/")
  var names = List<Text>()
  for _ in 0..7 {
    tab.click("Begin the lesson")
    for _ in 0..15 {
      names += tab.texts(css(".study figcaption"))
      is_question = tab.count(css(".pair")) == 1
      tab.press("left")
      wait(if is_question { 2s } else { 3s })
    }

    tab.reload()
  }

  // Among this many, chance alone would repeat about five.
  expect names.size > 70 and Set.of(names).size == names.size
}

test "a lesson avoids all of the 180 families on the saved list" {
  set_time_limit(120s)
  beetles = families_of(:beetle)
  tab = open_tab("/")
  tab.store(:local, "recent", json.encode(Recent { families: beetles }))
  var pupil = begin_lesson(tab, questions: 12)
  pupil.sit(12, (_, _) => true)
  words = pupil.slides.flat_map(shown => shown.map(sight => sight.words)).join(" ")
  for name in ["beetle", "ladybird", "weevil", "scarab"] { expect not words.contains(name) }
  expect beetles.size == 180 and words.contains("shell") and words.contains("pod")
}

test "a lesson that's resumed avoids what another tab has shown in the meantime" {
  set_time_limit(120s)
  var first = begin_lesson(open_tab("/"))
  first.tab.hide()
  var second = begin_lesson(open_tab("/"))
  second.sit(24, (_, _) => true)
  first.tab.show()
  first.tab.click("Resume")
  first.sit(24, (_, _) => true)
  expect first.names.values().filter(name => second.names.values().has(name)) == []
  expect first.tab.texts(css(".score strong")) == ["24 of 24"]
}

test "a lesson avoids the specimens that were just seen on an old report card" {
  set_time_limit(120s)
  tab = tab_with_an_old_card()
  tab.click(css(".past strong"))
  var reviewed = tab.texts(css("td:nth-child(2) i"))
  for _ in 0..2 {
    tab.click("Next page")
    reviewed += tab.texts(css("td:nth-child(2) i"))
  }

  tab.click("Take another lesson")
  var pupil = Pupil { tab }
  pupil.sit(24, (_, _) => true)
  expect Set.of(reviewed).size == 36
  expect pupil.names.values().filter(name => reviewed.has(name)) == []
}

test "wherever the player goes, each picture is counted, and lessons will avoid its family" {
  set_time_limit(5m)
  sorters = ["Gap", "Difference", "Answer"].map(column => css("th button", text: column))
  controls = sorters + [
    css(".cards button"), "Next page", "Back to the start", "Take another lesson",
    css(".choice.left"), "Pause",
  ]

  var rng = random.new(each(0..4))
  tab = tab_with_an_old_card()
  for _ in 0..12 {
    saved = stored_count(tab)
    counted = stored_families(tab).flat_map(members_of).filter(member => saved.has(member))
      + on_display.flat_map(exhibit => members_of(exhibit.family))
    known = Set.of(counted.map(describe))
    pictures = attributes_in(tab, "main", ".picture", "aria-label")
    expect pictures.size == tab.count(css(".picture"))
    expect pictures.filter(words => not known.has(words)) == []

    offered: List<Text> = if tab.is_visible("Resume") {
      ["Resume", "Leave the lesson"]
    } else {
      controls.filter(control => tab.count(control) == 1 and tab.is_enabled(control))
    }

    tab.click(offered[rng.below(offered.size)])
    wait(10s)
  }
}
