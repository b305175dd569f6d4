import test_tabs { BrowserTab, css, open_tab }
import ../rules/card { Gradebook }
import ../rules/samples { card_on }

with test_tabs

pub fn store_cards(tab: BrowserTab, cards: List<Card>) {
  tab.store(:local, "gradebook", json.encode(Gradebook { cards }))
}

pub fn gradebook_with(cards: List<Card>, browser: Str = "tab") -> BrowserTab {
  tab = open_tab("/", browser: browser)
  store_cards(tab, cards)
  tab.click("Open the gradebook")
  tab
}

pub fn scores_in(tab: BrowserTab) -> List<Text> { tab.texts(css("td.score")) }

// Such as "Jan 8", for each date and time.
pub fn days_in(dates: [Text]) -> List<Text> { dates.map(date => date.cut(',').0) }

pub fn open_row(tab: BrowserTab, row: Int) {
  tab.click(css("tbody tr:nth-child({row}) .finished button"))
}

test "a newcomer can open the gradebook, which says that it's empty" {
  tab = open_tab("/")
  expect not tab.is_visible("Erase them")
  tab.click("Open the gradebook")
  expect tab.is_visible("There are no cards yet.")
  tab.click("Back to the start")
  expect tab.is_visible("Begin the lesson")
}

test "the first screen has the newest six cards, and the gradebook has all, however they're saved" {
  days = [3, 8, 1, 5, 2, 7, 4, 6]
  tab = gradebook_with(days.map(day => card_on(day, day, 12)))
  expect scores_in(tab) == [8, 7, 6, 5, 4, 3, 2, 1].map(day => "{day} of 12")
  expect days_in(tab.texts(css("td.finished"))) == [8, 7, 6, 5, 4, 3, 2, 1].map(day => "Jan {day}")
  tab.click("Back to the start")
  expect tab.texts(css(".past strong")) == [8, 7, 6, 5, 4, 3].map(day => "{day} of 12")
}

test "any card opens, and leads back to the gradebook, unless a lesson has come between" {
  tab = gradebook_with([1, 2, 3, 4, 5, 6, 7].map(day => card_on(day, day, 12)))
  open_row(tab, 7)
  expect tab.texts(css(".score strong")) == ["1 of 12"] and tab.is_visible("All 7 lessons")
  tab.click("Back to the gradebook")
  open_row(tab, 2)
  expect tab.texts(css(".score strong")) == ["6 of 12"]
  tab.click("Take another lesson")
  tab.click("Pause")
  tab.click("Leave the lesson")
  expect tab.is_visible("Begin the lesson")
}

test "the gradebook lists the cards that can be read, and says that one couldn't be" {
  tab = gradebook_with([card_on(1, 5, 12)])
  expect not tab.has_text(css("main"), "couldn't be read")
  tab.store(:local, "gradebook", `{"cards":[{"fin,` + json.encode(card_on(2, 7, 12)) + `]}`)
  expect scores_in(tab) == ["7 of 12"] and tab.has_text(css("main"), "couldn't be read")
}
