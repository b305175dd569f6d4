// Report cards that full storage couldn't take, in a browser with two tabs.
import json
import random
import test_tabs { BrowserTab, css, open_tab, wait }
import ./rules/backup { Backup }
import ./rules/cabinet { one_of }
import ./rules/card { Card }
import ./rules/recent { Recent }
import ./rules/samples { card_on, run_of_cards }
import ./testing/pupil { begin_lesson }
import ./testing/steps { choose, dates_in, saved_by, tick }
import ./testing/stored { store_cards, stored_cards, tab_with }

with test_tabs

// Unless a helper says otherwise, it begins and ends on the first screen.

// Ends on the lesson's report, and returns the date that it's listed by.
fn finish_lesson(tab: BrowserTab) -> Text {
  begin_lesson(tab, questions: 12)
  while tab.count(css(".stage")) == 1 {
    tab.press("left")
    wait(10s)
  }

  tab.texts(css(".source"))[0]
}

fn dismiss_notices(tab: BrowserTab) {
  while tab.count("Dismiss") > 0 { tab.click("Dismiss") }
}

fn is_reported_unsaved(tab: BrowserTab) -> Bool {
  tab.has_text(css(".report"), "This card couldn't be saved")
}

fn take_lesson(tab: BrowserTab) -> Text {
  date = finish_lesson(tab)
  dismiss_notices(tab)
  tab.click("Back to the start")
  date
}

fn listed_dates(tab: BrowserTab) -> List<Text> {
  tab.click("Open the gradebook")
  dates = dates_in(tab)
  tab.click("Back to the start")
  dates
}

fn dates_after_reload(tab: BrowserTab) -> List<Text> {
  tab.reload()
  listed_dates(tab)
}

// Ends in the gradebook. Rows are counted from 0.
fn remove_row(tab: BrowserTab, row: Int) {
  tab.click("Open the gradebook")
  tick(tab, [row + 1])
  tab.click("Remove these")
  tab.click("Remove")
}

fn three_cards() -> List<Card> { [3, 2, 1].map(day => card_on(day, day, 12)) }

// There's room again by the time that this returns.
fn tab_with_a_fourth_card_unsaved() -> BrowserTab {
  tab = tab_with(three_cards())
  tab.set_storage_full(true)
  _ = finish_lesson(tab)
  expect tab.has_text(css("body"), "Your changes couldn't be saved on this device.")
  dismiss_notices(tab)
  tab.click("Back to the start")
  tab.set_storage_full(false)
  tab
}

test "once there's room, the next card saves the unsaved one, beside another tab's" {
  set_time_limit(120s)
  first = tab_with_a_fourth_card_unsaved()
  second = open_tab("/")
  _ = take_lesson(second)
  _ = take_lesson(first)
  _ = finish_lesson(first)
  expect first.is_visible("All 7 lessons") and not is_reported_unsaved(first)
  dates = dates_after_reload(first)
  expect dates.size == 7 and dates_after_reload(second) == dates
}

test "a late save doesn't bring back a card that another tab removed" {
  set_time_limit(120s)
  first = tab_with_a_fourth_card_unsaved()
  kept = listed_dates(first)[..3].list()
  remove_row(open_tab("/"), 2)
  (fifth, sixth) = (take_lesson(first), take_lesson(first))
  expect dates_after_reload(first) == [sixth, fifth] + kept
}

test "each card that can't be saved says so, though earlier notices were dismissed" {
  set_time_limit(120s)
  tab = tab_with(three_cards())
  (dates, saved) = (listed_dates(tab), tab.stored(:local, "gradebook"))
  tab.set_storage_full(true)
  for _ in 0..3 {
    _ = finish_lesson(tab)
    expect is_reported_unsaved(tab)
    dismiss_notices(tab)
    tab.click("Back to the start")
  }

  expect dates_after_reload(tab) == dates and tab.stored(:local, "gradebook") == saved
}

test "nothing is erased until a question has counted another tab's cards too" {
  set_time_limit(120s)
  first = tab_with_a_fourth_card_unsaved()
  second = open_tab("/")
  for _ in 0..2 { _ = take_lesson(second) }
  saved = listed_dates(second)
  first.click("Erase them")
  expect first.is_visible("Erase all 6 of your report cards?") and saved.size == 5
  agrees = each(true, false)
  first.click(if agrees { "Erase" } else { "Cancel" })
  expect dates_after_reload(first) == (if agrees { [] } else { saved })
}

test "an unsaved card costs none of 50 newer ones that another tab saved, even unheard" {
  set_time_limit(120s)
  tab = tab_with_a_fourth_card_unsaved()
  cards = run_of_cards(50, first: card_on(1000, 7, 12)).reversed()
  store_cards(tab, cards, is_heard: false)
  _ = finish_lesson(tab)
  expect tab.is_visible("All 50 lessons") and not is_reported_unsaved(tab)
  expect stored_cards(tab)[1..] == cards[..49]
}

test "a card that an unsaved one pushes off a full list still counts, until it's really gone" {
  set_time_limit(120s)
  cards = run_of_cards(50).reversed()
  tab = tab_with(cards)
  tab.set_storage_full(true)
  (earlier, later) = (take_lesson(tab), take_lesson(tab))
  tab.set_storage_full(false)
  dates = listed_dates(tab)
  expect dates.size == 50 and dates[..2] == [later, earlier]
  tab.click("Erase them")
  expect tab.is_visible("Erase all 52 of your report cards?")
  tab.click("Cancel")
  remove_row(tab, 0)
  expect stored_cards(tab) == cards
  expect json.decode<Backup>(saved_by(tab)).cards.size == 51
}

test "Erase them asks again if another tab's new card leaves the number as it was" {
  cards = run_of_cards(51).reversed()
  tab = tab_with(cards[1..])
  tab.click("Erase them")
  store_cards(tab, cards[..50])
  tab.click("Erase")
  expect tab.has_text(css("dialog"), "Another tab") and stored_cards(tab) == cards[..50]
}

test "an unsaved card stays gone, once another tab has brought it in from a file and removed it" {
  set_time_limit(120s)
  first = tab_with_a_fourth_card_unsaved()
  first.click("Open the gradebook")
  file = saved_by(first)
  first.click("Back to the start")
  second = open_tab("/")
  kept = listed_dates(second)
  second.click("Open the gradebook")
  choose(second, file)
  second.click("Bring it in")
  second.click("Back to the start")
  first.click(css(".cards button:first-child"))
  expect first.is_visible("All 4 lessons") and not is_reported_unsaved(first)
  first.click("Back to the start")

  remove_row(second, 0)
  latest = take_lesson(first)
  expect dates_after_reload(first) == [latest] + kept
}

// What should be in the browser, and in each tab besides. Cards go by their dates.
data Model { saved: List<Text>, unsaved: List<List<Text>> = [[], []], is_full: Bool = false }

fn Model.save_late(edit self, at: Int) {
  if not @is_full { @saved += replace(edit @unsaved[at], []) }
}

type Step = lesson | removal | erasure | file | reload

// Takes a step in one of the tabs, and in the model.
fn Model.follow(edit self, step: Step, tab: BrowserTab, at: Int, edit rng: random.Rng) {
  dates = listed_dates(tab)
  match step {
    :lesson => {
      @unsaved[at].push(finish_lesson(tab))
      expect is_reported_unsaved(tab) == @is_full
      @save_late(at)
      tab.click("Back to the start")
    }
    :removal => if not dates.is_empty() {
      row = rng.below(dates.size)
      remove_row(tab, row)

      // The tests' full storage won't even take less than it had.
      is_refused = @is_full and @saved.has(dates[row])
      expect tab.has_text(css("main"), "Nothing was removed") == is_refused
      if not is_refused {
        @saved.retain(date => date != dates[row])
        @unsaved[at].retain(date => date != dates[row])
        @save_late(at)
      }

      tab.click("Back to the start")
    }
    :erasure => if not dates.is_empty() {
      tab.click("Erase them")
      expect tab.has_text(css("dialog"), " {@saved.size + @unsaved[at].size} ")
      tab.click("Erase")
      (@saved, @unsaved[at]) = ([], [])
    }
    :file => {
      card = card_on(rng.between(4, 100_000), 7, 12)
      tab.click("Open the gradebook")
      choose(tab, json.encode(Backup { seen: none, recent: Recent {}, cards: [card] }))
      tab.click("Bring it in")
      expect tab.is_visible("The file has been brought in.") == not @is_full
      added = dates_in(tab).filter(date => not dates.has(date))
      expect added.size == (if @is_full { 0 } else { 1 })
      @saved += added
      @save_late(at)
      tab.click("Back to the start")
    }
    :reload => {
      tab.reload()
      @unsaved[at] = []
    }
  }
}

test "whatever two tabs do as storage fills and empties, each lists what's saved, and its own" {
  set_time_limit(5m)
  var rng = random.new(each(0..5))
  tabs = [tab_with(three_cards()), open_tab("/")]
  onlooker = open_tab("/")
  var model = Model { saved: listed_dates(onlooker) }
  steps: List<Step> = [:lesson, :lesson, :lesson] + Step.all + [Step.removal, :file]
  for _ in 0..16 {
    model.is_full = rng.chance(0.4)
    onlooker.set_storage_full(model.is_full)
    at = rng.below(2)
    model.follow(one_of(steps, edit rng), tabs[at], at, edit rng)
    dismiss_notices(tabs[at])
    expect dates_after_reload(onlooker).sorted() == model.saved.sorted()
    for index, tab in tabs {
      expect listed_dates(tab).sorted() == (model.saved + model.unsaved[index]).sorted()
    }
  }
}
