// What's kept, and what the player is told, when the browser's storage is full. The cards come
// first, then files, and then the count and the list of families.
import json
import random
import test_tabs { BrowserTab, css, open_tab, wait }
import ./rules/backup { Backup }
import ./rules/cabinet { one_of }
import ./rules/card { Card }
import ./rules/recent { Recent }
import ./rules/samples { all_but, card_on, families_of, file_of, run_of_cards }
import ./rules/seen { Seen }
import ./rules/specimen { all_families, members_of }
import ./testing/pupil { begin_lesson }
import ./testing/regular { Regular }
import ./testing/steps {
  choose, dates_in, gradebook_with, news_in, saved_by, score_in, scores_in, tick,
}
import ./testing/stored {
  gradebook_text, store_cards, stored_cards, stored_count, stored_families, tab_with,
}
import ./words/names { describe }

with test_tabs

// Unless a helper says otherwise, it begins and ends on the first screen.

// Ends on the lesson's report, and returns the date that it's listed by.
fn finish_lesson(tab: BrowserTab) -> Text {
  begin_lesson(tab, questions: 12)
  while tab.count(css(".stage")) == 1 {
    tab.press("left")
    wait(10s)
  }

  tab.texts(css(".source"))[0]
}

fn dismiss_notices(tab: BrowserTab) {
  while tab.count("Dismiss") > 0 { tab.click("Dismiss") }
}

fn is_reported_unsaved(tab: BrowserTab) -> Bool {
  tab.has_text(css(".report"), "This card couldn't be saved")
}

fn take_lesson(tab: BrowserTab) -> Text {
  date = finish_lesson(tab)
  dismiss_notices(tab)
  tab.click("Back to the start")
  date
}

fn listed_dates(tab: BrowserTab) -> List<Text> {
  tab.click("Open the gradebook")
  dates = dates_in(tab)
  tab.click("Back to the start")
  dates
}

fn dates_after_reload(tab: BrowserTab) -> List<Text> {
  tab.reload()
  listed_dates(tab)
}

// Ends in the gradebook. Rows are counted from 0.
fn remove_row(tab: BrowserTab, row: Int) {
  tab.click("Open the gradebook")
  tick(tab, [row + 1])
  tab.click("Remove these")
  tab.click("Remove")
}

fn three_cards() -> List<Card> { [3, 2, 1].map(day => card_on(day, day, 12)) }

// There's room again by the time that this returns.
fn tab_with_a_fourth_card_unsaved() -> BrowserTab {
  tab = tab_with(three_cards())
  tab.set_storage_full(true)
  _ = finish_lesson(tab)
  expect tab.has_text(css("body"), "Your changes couldn't be saved on this device.")
  dismiss_notices(tab)
  tab.click("Back to the start")
  tab.set_storage_full(false)
  tab
}

test "a card is shown even when it can't be saved, and another lesson can follow it" {
  set_time_limit(120s)
  tab = open_tab("/")
  tab.set_storage_full(true)
  var pupil = begin_lesson(tab, questions: 12)
  pupil.sit(12, (_, _) => true)
  expect tab.texts(css(".score strong")) == ["12 of 12"]
  tab.click("Take another lesson")
  expect tab.name_of(css(".pips")) == "0 of 12 questions answered"
}

test "a card that's finished early opens even if storage is full" {
  set_time_limit(120s)
  tab = open_tab("/")
  tab.set_storage_full(true)
  var pupil = begin_lesson(tab, questions: 24)
  pupil.give(12)
  tab.click("Pause")
  tab.click("Finish early")
  expect score_in(tab) == "9 of 12"
}

test "once there's room, the next card saves the unsaved one, beside another tab's" {
  set_time_limit(120s)
  first = tab_with_a_fourth_card_unsaved()
  second = open_tab("/")
  _ = take_lesson(second)
  _ = take_lesson(first)
  _ = finish_lesson(first)
  expect first.is_visible("All 7 lessons") and not is_reported_unsaved(first)
  dates = dates_after_reload(first)
  expect dates.size == 7 and dates_after_reload(second) == dates
}

test "a late save doesn't bring back a card that another tab removed" {
  set_time_limit(120s)
  first = tab_with_a_fourth_card_unsaved()
  kept = listed_dates(first)[..3].list()
  remove_row(open_tab("/"), 2)
  (fifth, sixth) = (take_lesson(first), take_lesson(first))
  expect dates_after_reload(first) == [sixth, fifth] + kept
}

test "each card that can't be saved says so, though earlier notices were dismissed" {
  set_time_limit(120s)
  tab = tab_with(three_cards())
  (dates, saved) = (listed_dates(tab), tab.stored(:local, "gradebook"))
  tab.set_storage_full(true)
  for _ in 0..3 {
    _ = finish_lesson(tab)
    expect is_reported_unsaved(tab)
    dismiss_notices(tab)
    tab.click("Back to the start")
  }

  expect dates_after_reload(tab) == dates and tab.stored(:local, "gradebook") == saved
}

test "nothing is erased until a question has counted another tab's cards too" {
  set_time_limit(120s)
  first = tab_with_a_fourth_card_unsaved()
  second = open_tab("/")
  for _ in 0..2 { _ = take_lesson(second) }
  saved = listed_dates(second)
  first.click("Erase them")
  expect first.is_visible("Erase all 6 of your report cards?") and saved.size == 5
  agrees = each(true, false)
  first.click(if agrees { "Erase" } else { "Cancel" })
  expect dates_after_reload(first) == (if agrees { [] } else { saved })
}

test "an unsaved card costs none of 50 newer ones that another tab saved, even unheard" {
  set_time_limit(120s)
  tab = tab_with_a_fourth_card_unsaved()
  cards = run_of_cards(50, first: card_on(1000, 7, 12)).reversed()
  store_cards(tab, cards, is_heard: false)
  _ = finish_lesson(tab)
  expect tab.is_visible("All 50 lessons") and not is_reported_unsaved(tab)
  expect stored_cards(tab)[1..] == cards[..49]
}

test "a card that an unsaved one pushes off a full list still counts, until it's really gone" {
  set_time_limit(120s)
  cards = run_of_cards(50).reversed()
  tab = tab_with(cards)
  tab.set_storage_full(true)
  (earlier, later) = (take_lesson(tab), take_lesson(tab))
  tab.set_storage_full(false)
  dates = listed_dates(tab)
  expect dates.size == 50 and dates[..2] == [later, earlier]
  tab.click("Erase them")
  expect tab.is_visible("Erase all 52 of your report cards?")
  tab.click("Cancel")
  remove_row(tab, 0)
  expect stored_cards(tab) == cards
  expect json.decode<Backup>(saved_by(tab)).cards.size == 51
}

test "an unsaved card stays gone, once another tab has brought it in from a file and removed it" {
  set_time_limit(120s)
  first = tab_with_a_fourth_card_unsaved()
  first.click("Open the gradebook")
  file = saved_by(first)
  first.click("Back to the start")
  second = open_tab("/")
  kept = listed_dates(second)
  second.click("Open the gradebook")
  choose(second, file)
  second.click("Bring it in")
  second.click("Back to the start")
  first.click(css(".cards button:first-child"))
  expect first.is_visible("All 4 lessons") and not is_reported_unsaved(first)
  first.click("Back to the start")

  remove_row(second, 0)
  latest = take_lesson(first)
  expect dates_after_reload(first) == [latest] + kept
}

// What should be in the browser, and in each tab besides. Cards go by their dates.
data Model { saved: List<Text>, unsaved: List<List<Text>> = [[], []], is_full: Bool = false }

fn Model.save_late(edit self, at: Int) {
  if not @is_full { @saved += replace(edit @unsaved[at], []) }
}

type Step = lesson | removal | erasure | file | reload

// Takes a step in one of the tabs, and in the model.
fn Model.follow(edit self, step: Step, tab: BrowserTab, at: Int, edit rng: random.Rng) {
  dates = listed_dates(tab)
  match step {
    :lesson => {
      @unsaved[at].push(finish_lesson(tab))
      expect is_reported_unsaved(tab) == @is_full
      @save_late(at)
      tab.click("Back to the start")
    }
    :removal => if not dates.is_empty() {
      row = rng.below(dates.size)
      remove_row(tab, row)

      // The tests' full storage won't even take less than it had.
      is_refused = @is_full and @saved.has(dates[row])
      expect tab.has_text(css("main"), "Nothing was removed") == is_refused
      if not is_refused {
        @saved.retain(date => date != dates[row])
        @unsaved[at].retain(date => date != dates[row])
        @save_late(at)
      }

      tab.click("Back to the start")
    }
    :erasure => if not dates.is_empty() {
      tab.click("Erase them")
      expect tab.has_text(css("dialog"), " {@saved.size + @unsaved[at].size} ")
      tab.click("Erase")
      (@saved, @unsaved[at]) = ([], [])
    }
    :file => {
      card = card_on(rng.between(4, 100_000), 7, 12)
      tab.click("Open the gradebook")
      choose(tab, json.encode(Backup { seen: none, recent: Recent {}, cards: [card] }))
      tab.click("Bring it in")
      expect tab.is_visible("The file has been brought in.") == not @is_full
      added = dates_in(tab).filter(date => not dates.has(date))
      expect added.size == (if @is_full { 0 } else { 1 })
      @saved += added
      @save_late(at)
      tab.click("Back to the start")
    }
    :reload => {
      tab.reload()
      @unsaved[at] = []
    }
  }
}

test "whatever two tabs do as storage fills and empties, each lists what's saved, and its own" {
  set_time_limit(5m)
  var rng = random.new(each(0..5))
  tabs = [tab_with(three_cards()), open_tab("/")]
  onlooker = open_tab("/")
  var model = Model { saved: listed_dates(onlooker) }
  steps: List<Step> = [:lesson, :lesson, :lesson] + Step.all + [Step.removal, :file]
  for _ in 0..16 {
    model.is_full = rng.chance(0.4)
    onlooker.set_storage_full(model.is_full)
    at = rng.below(2)
    model.follow(one_of(steps, edit rng), tabs[at], at, edit rng)
    dismiss_notices(tabs[at])
    expect dates_after_reload(onlooker).sorted() == model.saved.sorted()
    for index, tab in tabs {
      expect listed_dates(tab).sorted() == (model.saved + model.unsaved[index]).sorted()
    }
  }
}

test "when storage is full the page says so, and the old cards stay, even after the next save" {
  cards = three_cards()
  tab = gradebook_with(cards)
  tab.set_storage_full(true)

  // Without a count, it's the cards' own save that fails.
  seen: Seen? = if each(true, false) { all_but([]) } else { none }
  choose(tab, file_of([4, 5, 6, 7, 8].map(day => card_on(day, day, 12)), seen: seen))
  tab.click("Bring it in")
  expect news_in(tab).contains("cards couldn't be saved")
  expect news_in(tab).contains("specimens may return") == (seen is not none)
  expect scores_in(tab) == ["3 of 12", "2 of 12", "1 of 12"]

  if each(true, false) {
    tab.reload()
    tab.click("Open the gradebook")
    expect scores_in(tab) == ["3 of 12", "2 of 12", "1 of 12"]
  } else {
    tab.set_storage_full(false)
    tick(tab, [1])
    tab.click("Remove these")
    tab.click("Remove")
    expect tab.stored(:local, "gradebook") == gradebook_text(cards[1..])
  }
}

test "a card that full storage couldn't take goes into a file, and outlasts a merge that fails" {
  set_time_limit(120s)
  tab = gradebook_with([card_on(1, 7, 12)])
  tab.set_storage_full(true)
  tab.click("Back to the start")
  var pupil = begin_lesson(tab, questions: 12)
  pupil.sit(12, (_, _) => true)
  tab.click("Back to the start")
  tab.click("Open the gradebook")
  expect json.decode<Backup>(saved_by(tab)).cards.size == 2

  file = file_of([card_on(2, 8, 12)], seen: none)
  choose(tab, file)
  tab.click("Bring it in")
  expect scores_in(tab).sorted() == ["12 of 12", "7 of 12"]

  tab.set_storage_full(false)
  choose(tab, file)
  tab.click("Bring it in")
  tab.reload()
  tab.click("Open the gradebook")
  expect scores_in(tab).sorted() == ["12 of 12", "7 of 12", "8 of 12"]
}

test "when storage is full, the count still starts afresh, and lasts until a reload" {
  set_time_limit(120s)
  tab = open_tab("/")
  tab.store(:local, "seen", json.encode(all_but([])))
  tab.set_storage_full(true)
  begin_lesson(tab, questions: 12)
  tab.click("Carry on")
  var regular = Regular {}
  for _ in 0..4 {
    regular.sit(tab)
    tab.store(:local, "recent", none)
    tab.click("Take another lesson")
  }

  expect regular.paired.size == 96
}

test "a tab whose count couldn't be saved avoids what another has shown since, and saves both" {
  set_time_limit(5m)
  first = open_tab("/")
  first.set_storage_full(true)
  var regular = Regular {}, other = Regular {}
  regular.take_lesson(first, 12)
  first.set_storage_full(false)
  second = open_tab("/")
  for _ in 0..3 { other.take_lesson(second, 36) }

  regular.seen.extend(other.seen.keys())
  regular.take_lesson(first, 36)
  for tab in [first, second] {
    tab.reload()
    regular.take_lesson(tab, 12)
  }
}

// The descriptions of the specimens in the saved count, and of those whose family is on the list.
fn saved_records(tab: BrowserTab) -> (Set<Text>, Set<Text>) {
  count = stored_count(tab)
  counted = all_families().flat_map(members_of).filter(specimen => count.has(specimen))
  (Set.of(counted.map(describe)), Set.of(stored_families(tab).flat_map(members_of).map(describe)))
}

test "as storage fills and empties, two tabs avoid the saved count, and it gains all that they show" {
  set_time_limit(5m)
  var rng = random.new(each(0..3))
  tabs = [open_tab("/"), open_tab("/")]

  // What each tab has shown since there was last room, and what should be saved by now.
  var unsaved = [Set<Text>(), Set<Text>()], due = Set<Text>()
  for _ in 0..12 {
    (is_full, at) = (rng.chance(0.5), rng.below(2))
    tab = tabs[at]
    tab.set_storage_full(is_full)
    if rng.chance(0.2) {
      tab.reload()
      unsaved[at] = Set()
    }

    var regular = Regular { seen: saved_records(tab).0 }
    regular.seen.extend(unsaved[at].keys())
    begin_lesson(tab, questions: 12)
    for _ in 0..6 { regular.watch(tab) }
    tab.click("Pause")
    tab.click("Leave the lesson")
    unsaved[at].extend(regular.studied.keys() + regular.paired.keys())
    if not is_full {
      for edit shown in unsaved { due.extend(replace(edit shown, Set()).keys()) }
    }

    (counted, listed) = saved_records(tab)
    expect due.keys().filter(words => not counted.has(words) or not listed.has(words)) == []
  }
}

test "soon after there's room, an idle tab saves what it has shown" {
  set_time_limit(120s)
  tab = open_tab("/")
  tab.set_storage_full(true)
  var regular = Regular {}
  regular.take_lesson(tab, 12)
  tab.set_storage_full(false)
  wait(1s)
  (counted, listed) = saved_records(tab)
  expect counted == regular.seen and regular.seen.keys().all(words => listed.has(words))
}

test "counting afresh outlasts full storage, a reload and another tab's late save" {
  set_time_limit(120s)
  tabs = [open_tab("/"), open_tab("/")]
  tabs[0].store(:local, "seen", json.encode(all_but(families_of(:shell)[..40])))
  tabs[0].set_storage_full(true)
  var regular = Regular {}
  regular.take_lesson(tabs[0], 12)
  begin_lesson(tabs[1], questions: 36)
  tabs[1].click("Carry on")
  tabs[1].reload()
  tabs[0].set_storage_full(false)
  wait(1s)
  expect saved_records(tabs[1]).0 == regular.seen
}
