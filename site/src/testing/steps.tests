// What the page's tests do on its screens, and what they read from them.
import test_tabs { BrowserTab, css }
import ../rules/card { Card }
import ./stored { tab_with }

pub fn attribute_of(tab: BrowserTab, selector: Str, name: Str) -> Text {
  tab.attribute(css(selector), name) else panic("there's no such attribute")
}

// An attribute of each element that matches `selector`, anywhere in `holder`.
pub fn attributes_in(tab: BrowserTab, holder: Str, selector: Str, name: Str) -> List<Text> {
  matching = List.filled_by(tab.count(css("{holder} > {selector}")), at => {
    attribute_of(tab, "{holder} > :nth-child({at + 1} of {selector})", name)
  })

  branches = List.filled_by(tab.count(css("{holder} > :has({selector})")), at => {
    attributes_in(tab, "{holder} > :nth-child({at + 1} of :has({selector}))", selector, name)
  })

  matching + branches.flat_map(found => found)
}

// Whether the open dialog has these words.
pub fn says(tab: BrowserTab, words: Str) -> Bool { tab.has_text(css("dialog"), words) }

pub fn says_unreadable(tab: BrowserTab) -> Bool { tab.has_text(css("main"), "couldn't be read") }

// These are for the first screen.
pub fn has_no_cards(tab: BrowserTab) -> Bool {
  tab.count(css(".past strong")) == 0
    and tab.has_text(css(".past"), "There are none yet.")
    and not tab.is_visible("Erase them")
}

pub fn scores_after_reload(tab: BrowserTab) -> List<Text> {
  tab.reload()
  tab.texts(css(".past strong"))
}

// This is for a report card.
pub fn score_in(tab: BrowserTab) -> Text { tab.texts(css(".score strong")).join("") }

// The rest are for the gradebook, whose rows are counted from 1.
pub fn gradebook_with(cards: [Card], browser: Str = "tab") -> BrowserTab {
  tab = tab_with(cards, browser: browser)
  tab.click("Open the gradebook")
  tab
}

pub fn scores_in(tab: BrowserTab) -> List<Text> { tab.texts(css("td.score")) }

pub fn dates_in(tab: BrowserTab) -> List<Text> { tab.texts(css("td.finished")) }

// Such as "Jan 8", for each date and time.
pub fn days_in(dates: [Text]) -> List<Text> { dates.map(date => date.cut(',').0) }

pub fn open_row(tab: BrowserTab, row: Int) {
  tab.click(css("tbody tr:nth-child({row}) .finished button"))
}

pub fn tick(tab: BrowserTab, rows: [Int]) {
  for row in rows { tab.click(css("tbody tr:nth-child({row}) input")) }
}

pub fn each_card_in(tab: BrowserTab) -> List<Text> {
  List.filled_by(scores_in(tab).size, row => {
    open_row(tab, row + 1)
    screen = tab.screen()
    tab.click("Back to the gradebook")
    screen
  })
}

pub fn saved_by(tab: BrowserTab) -> Text {
  tab.click("Save to a file")
  files = tab.downloads()
  expect files.size == 1 and files[0].name.ends_with(".json")
  files[0].text()
}

pub fn choose(tab: BrowserTab, contents: [u8]) {
  tab.add_file("chosen", "application/json", contents)
  tab.type(css("input[type=file]"), "chosen")
}

pub fn news_in(tab: BrowserTab) -> Text { tab.texts(css(".news")).join("") }
