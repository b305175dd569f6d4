import test_tabs { css, open_tab }
import ../rules/samples { card_on, run_of_cards }
import ../testing/steps { has_no_cards }
import ../testing/stored { gradebook_text, store_cards, stored_cards, tab_with, tab_with_two_cards }

with test_tabs

test "cards are only erased once that's confirmed" {
  tab = tab_with_two_cards()
  tab.click("Erase them")
  tab.click("Cancel")
  expect tab.count(css(".past strong")) == 2
  tab.click("Erase them")
  tab.click("Erase")
  tab.reload()
  expect has_no_cards(tab)
}

test "the question says how many cards will be erased, and not just the six that are shown" {
  (saved, question) = each(
    (gradebook_text(run_of_cards(14)), "Erase all 14 of your report cards?"),
    (gradebook_text(run_of_cards(50)), "Erase all 50 of your report cards?"),
    (gradebook_text(run_of_cards(1)), "Erase your 1 report card?"),
    (
      gradebook_text(run_of_cards(1)).replace("finished_at", "x"),
      "Erase what couldn't be read of your report cards?",
    ),
  )

  tab = open_tab("/")
  tab.store(:local, "gradebook", saved)
  tab.click("Erase them")
  expect tab.is_visible(question)
  tab.click("Erase")
  expect has_no_cards(tab)
}

test "no more cards are erased than the question said, even if another tab has added one" {
  tab = tab_with_two_cards()
  tab.click("Erase them")
  three = stored_cards(tab) + [card_on(1, 7, 12)]
  store_cards(tab, three, is_heard: each(true, false))
  tab.click("Erase")
  expect tab.is_visible("Erase all 3 of your report cards?")
    and tab.has_text(css("dialog"), "Another tab")
  expect tab.stored(:local, "gradebook") == gradebook_text(three)
  tab.click("Erase")
  expect has_no_cards(tab)
}

test "Erase them asks again if another tab's new card leaves the number as it was" {
  cards = run_of_cards(51).reversed()
  tab = tab_with(cards[1..])
  tab.click("Erase them")
  store_cards(tab, cards[..50])
  tab.click("Erase")
  expect tab.has_text(css("dialog"), "Another tab") and stored_cards(tab) == cards[..50]
}
