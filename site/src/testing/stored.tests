// Puts things in a browser's storage, and reads them back, without going through the page.
import json
import test_tabs { BrowserTab, open_tab }
import ../rules/card { Card }
import ../rules/gradebook { Gradebook }
import ../rules/recent { Recent }
import ../rules/samples { card_marked }
import ../rules/scheduler { weave }
import ../rules/seen { Seen }
import ../rules/sitting { Answer }
import ../rules/specimen { Family }

pub fn gradebook_text(cards: [Card]) -> Text { json.encode(Gradebook { cards: cards.list() }) }

pub fn store_cards(tab: BrowserTab, cards: [Card], is_heard: Bool = true) {
  tab.store(:local, "gradebook", gradebook_text(cards), is_heard: is_heard)
}

pub fn stored_cards(tab: BrowserTab) -> List<Card> {
  json.decode<Gradebook>(tab.stored(:local, "gradebook") else panic("nothing is saved")).cards
}

pub fn stored_count(tab: BrowserTab) -> Seen {
  json.decode<Seen>(tab.stored(:local, "seen") else json.encode(Seen()))
}

pub fn stored_families(tab: BrowserTab) -> List<Family> {
  json.decode<Recent>(tab.stored(:local, "recent") else json.encode(Recent {})).families
}

pub fn all_stored(tab: BrowserTab) -> List<(Text, Text?)> {
  tab.stored_keys(:local).map(key => (key, tab.stored(:local, key)))
}

// This tab, and those below, are on the first screen.
pub fn tab_with(cards: [Card], browser: Str = "tab") -> BrowserTab {
  tab = open_tab("/", browser: browser)
  store_cards(tab, cards)
  tab
}

pub fn tab_with_two_cards() -> BrowserTab { tab_with(["yyyn", "ynnn"].map(card_marked)) }

// The card is from so long ago that its families are no longer on the list.
pub fn tab_with_an_old_card() -> BrowserTab {
  var answers = List<Answer>()
  for position, slide in weave(:long, 0, Recent {}).slides {
    if slide is :quiz(question) { answers.push(Answer { position, question, picked: :left }) }
  }

  tab_with([Card { finished_at: Clock.now(), answers }])
}
