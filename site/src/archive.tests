// What's saved, when it's damaged or two tabs add to it. Full storage has a file of its own.
import json
import random
import test_tabs { css, open_tab, wait }
import ./rules/cabinet { one_of }
import ./rules/samples { card_marked, card_on, file_of }
import ./testing/pupil { begin_lesson }
import ./testing/steps {
  choose, gradebook_with, has_no_cards, says, says_unreadable, scores_in, tick,
}
import ./testing/stored { all_stored, gradebook_text, tab_with_two_cards }

with test_tabs

test "a card with a gap of 99 is left out, with a notice, and the others are kept" {
  set_time_limit(120s)
  tab = open_tab("/")
  saved = gradebook_text(["yyyn", "yynn", "ynnn"].map(card_marked))
  at = saved.find_bytes(`"gap":20,"side":"left"},"picked":"right"}]},`.bytes)
    else panic("no such gap")
  tab.store(:local, "gradebook", saved[..at] + `"gap":99` + saved[at + 8..])
  tab.reload()
  expect tab.texts(css(".past strong")) == ["6 of 12", "3 of 12"] and says_unreadable(tab)
  tab.click(css("strong", text: "3 of 12"))
  tab.click("All 2 lessons")
  expect tab.texts(css(".score strong")) == ["9 of 24"]
  tab.click("Back to the start")
  tab.reload()
  expect says_unreadable(tab)

  var pupil = begin_lesson(tab, questions: 12)
  pupil.sit(12, (_, _) => true)
  tab.click("Back to the start")
  expect not says_unreadable(tab)
  tab.reload()
  expect tab.texts(css(".past strong")) == ["12 of 12", "6 of 12", "3 of 12"]
  expect not says_unreadable(tab)
}

test "a gradebook with no readable card is erased for good" {
  whole = gradebook_text([card_marked("yyyn")])
  tab = open_tab("/")
  tab.store(
    :local,
    "gradebook",
    each(whole.replace(`"gap":20`, `"gap":99`), "", "junk", whole[..200]),
  )
  tab.reload()
  expect says_unreadable(tab)
  tab.click("Erase them")
  expect tab.is_visible("Erase what couldn't be read of your report cards?")
  tab.click("Erase")
  tab.reload()
  expect not says_unreadable(tab) and has_no_cards(tab)
}

type Damage = intact | wrong_value | missing_field | not_a_card | overwritten | cut_short

fn damaged(card: Str, damage: Damage, edit rng: random.Rng) -> Text {
  from = rng.between(1, card.size - 2)
  match damage {
    :intact => card
    :wrong_value => card.replace(one_of(["coil", "color", "left", "2027"], edit rng), "other")
    :missing_field => card.replace(one_of([`"answers"`, `"gap"`, `"hue"`], edit rng), `"x"`)
    :not_a_card => one_of(["null", "7", "[]", `{}`, `"card"`, "#"], edit rng)
    :overwritten => {
      junk = one_of(["#", `#}`, `{#`, `#]}`, `#"`, `#[{`, `#}]}`, "é"], edit rng)
      card[..from] + junk + card[rng.between(from + 1, card.size - 1)..]
    }
    :cut_short => card[..from]
  }
}

test "however some cards are damaged, the rest are listed, and a notice stays until they're erased" {
  set_time_limit(480s)
  var rng = random.new(5)
  tab = open_tab("/")
  for _ in 0..60 {
    var pieces = List<Text>(), readable = List<Text>()
    for marks in ["yyyy", "yyyn", "yynn"].first_items(rng.between(1, 3)) {
      damage = if rng.chance(0.5) { Damage.intact } else { one_of(Damage.all, edit rng) }
      pieces.push(damaged(json.encode(card_marked(marks)), damage, edit rng))
      if damage == :intact {
        readable.push("{3 * marks.bytes.count(mark => mark == 'y')} of 12")
      }
    }

    tab.store(:local, "gradebook", `{"cards":[` + pieces.join(",") + `]}`)
    tab.reload()
    expect tab.texts(css(".past strong")) == readable
    expect says_unreadable(tab) == (readable.size < pieces.size)
    tab.click("Erase them")
    tab.click("Erase")
    expect not says_unreadable(tab) and has_no_cards(tab)
  }
}

type Agreement = erase | remove_one | bring_in_known | bring_in_new

test "whatever is damaged, what a dialog says is done, and is still so after a reload" {
  set_time_limit(120s)
  cards = [2, 1].map(day => card_on(day, day, 12)).first_items(each(0, 2)).list()
  whole = gradebook_text(cards + [card_on(0, 0, 12)])
  last_card = json.encode(card_on(0, 0, 12))
  damaged = each(
    whole.replace(last_card, last_card.replace(`"gap":`, `"gap":99`)),
    whole[..whole.size - 200],
    cards.map(card => json.encode(card)).join("junk"),
  )

  tab = gradebook_with([])
  tab.store(:local, "gradebook", damaged)
  var scores = scores_in(tab)
  expect scores.size == cards.size and says_unreadable(tab)
  agreement = each(Agreement.erase, :remove_one, :bring_in_known, :bring_in_new)
  match agreement {
    :erase => {
      tab.store(:local, "gradebook.replaced", whole)
      tab.click("Back to the start")
      tab.click("Erase them")
      tab.click("Erase")
      tab.click("Open the gradebook")
      scores = []
    }
    :remove_one => {
      if cards.is_empty() { return }
      tick(tab, [1])
      tab.click("Remove these")
      tab.click("Remove")
      scores.remove(0)
    }
    :bring_in_known | :bring_in_new => {
      is_new = agreement == :bring_in_new
      choose(tab, file_of(if is_new { [card_on(3, 3, 12)] } else { cards }))
      expect says(tab, "What couldn't be read of your own cards will be dropped.")
      tab.click("Bring it in")
      if is_new { scores.insert(0, "3 of 12") }
    }
  }

  for _ in 0..2 {
    expect scores_in(tab) == scores and not says_unreadable(tab)
    tab.reload()
    tab.click("Open the gradebook")
  }

  // Nor is there a copy of what was erased, under any key.
  if agreement == :erase {
    expect not all_stored(tab).any(((_, text)) => text is some(kept) and kept.contains("answers"))
  }
}

test "a damaged record of what's been shown isn't dropped without a word, and costs no card" {
  tab = tab_with_two_cards()
  expect not tab.has_text(css("main"), "may return")
  tab.store(:local, each("recent", "seen"), `{"families":[1]}`)
  tab.reload()
  expect tab.has_text(css("main"), "may return") and tab.count(css(".past strong")) == 2
  tab.click("Begin the lesson")
  tab.reload()
  expect not tab.has_text(css("main"), "may return")
}

test "two tabs that sit lessons at the same time both keep their cards" {
  set_time_limit(120s)
  tabs = [open_tab("/"), open_tab("/")]
  for tab in tabs { begin_lesson(tab, questions: 12) }
  while tabs.any(tab => not tab.is_visible("Report card")) {
    for tab in tabs { tab.press("left") }
    wait(10s)
  }

  for tab in tabs { expect tab.is_visible("All 2 lessons") }
}
