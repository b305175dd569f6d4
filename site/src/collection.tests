// The count of specimens and the list of families, which keep one lesson from repeating another.
import json
import random
import test_tabs { BrowserTab, css, open_tab, wait }
import ./rules/samples { all_but, families_of }
import ./rules/seen { Seen }
import ./rules/specimen { all_families, members_of }
import ./testing/pupil { Pupil, begin_lesson }
import ./testing/regular { Regular }
import ./testing/steps { attributes_in, choose, saved_by }
import ./testing/stored { tab_with_an_old_card }
import ./words/names { describe }

with test_tabs

test "the 480 questions of a newcomer's first 20 lessons picture 960 different specimens" {
  set_time_limit(10m)
  tab = open_tab("/")
  var regular = Regular {}
  for lesson in 1..=20 {
    tab.click("Begin the lesson")
    expect not tab.has_text(css("body"), "collection")
    regular.sit(tab)
    tab.reload()
    if lesson == 10 {
      tab.click("Erase them")
      tab.click("Erase")
    }
  }

  expect regular.paired.size == 960
}

test "after a file with no cards is brought in, ten lessons picture nothing that its browser did" {
  set_time_limit(10m)
  first = open_tab("/", browser: "A")
  var regular = Regular {}
  for _ in 0..20 {
    first.click("Begin the lesson")
    regular.sit(first)
    first.reload()
  }

  first.click("Begin the lesson")
  while first.name_of(css(".pips")) != "12 of 24 questions answered" { regular.watch(first) }
  regular.seen.extend(attributes_in(first, "main", ".picture", "aria-label"))
  first.click("Pause")
  first.click("Leave the lesson")
  first.click("Erase them")
  first.click("Erase")
  first.click("Open the gradebook")
  file = saved_by(first)
  first.close()

  tab = open_tab("/", browser: "B")
  tab.click("Open the gradebook")
  choose(tab, file)
  expect tab.has_text(css("dialog"), "0 new, 0 already here and 0 unreadable")
  tab.click("Bring it in")
  var newcomer = Regular {}
  for _ in 0..10 {
    tab.reload()
    tab.click("Begin the lesson")
    expect not tab.has_text(css("body"), "collection")
    newcomer.sit(tab)
  }

  expect newcomer.paired.size == 480 and not newcomer.seen.has_any(regular.seen)
}

// Looks at each page of the report card that's open, and closes it.
fn Regular.read_card(edit self, tab: BrowserTab) {
  loop {
    @seen.extend(attributes_in(tab, "main", ".picture", "aria-label"))
    if tab.count("Next page") == 0 or tab.is_disabled("Next page") { break }
    tab.click("Next page")
  }

  tab.click("Back to the start")
}

type Visit = whole_lesson | left_lesson | reloaded_lesson | oldest_card | erasure

test "whatever a regular has done, a cousin is new and its specimen was only on its study slide" {
  set_time_limit(5m)
  var rng = random.new(each(0..3)), regular = Regular {}
  tab = tab_with_an_old_card()
  var visits = Visit.all.list() + Visit.all
  rng.shuffle(edit visits)
  for visit in visits + [Visit.whole_lesson, :whole_lesson] {
    // As if enough other families had gone by for any of these to return.
    tab.store(:local, "recent", none)
    cards = tab.count(css(".cards button"))
    match visit {
      :whole_lesson => {
        begin_lesson(tab, questions: 12)
        regular.sit(tab)
        regular.read_card(tab)
      }
      :left_lesson | :reloaded_lesson => {
        begin_lesson(tab, questions: 12)
        regular.studied = Set()
        for _ in 0..rng.below(20) { regular.watch(tab) }
        regular.seen.extend(attributes_in(tab, "main", ".picture", "aria-label"))
        if visit == :reloaded_lesson {
          tab.reload()
        } else {
          tab.click("Pause")
          tab.click("Leave the lesson")
        }
      }
      :oldest_card => if cards > 0 {
        tab.click(css(".cards button:last-child"))
        regular.read_card(tab)
      }
      :erasure => if cards > 0 {
        tab.click("Erase them")
        tab.click("Erase")
      }
    }
  }
}

const notice = "You've been through the whole collection"

// Makes it as if the regular had seen all but `count` families of shells.
fn Regular.use_up(edit self, tab: BrowserTab, count: Int) {
  spared = families_of(:shell).first_items(count).list()
  tab.store(:local, "seen", json.encode(all_but(spared)))
  @seen.extend(
    all_families().filter(family => not spared.has(family)).flat_map(members_of).map(describe)
  )
}

test "a regular is told once that the collection has run out, and then has a whole lesson" {
  set_time_limit(120s)
  tab = open_tab("/")
  var regular = Regular {}
  regular.use_up(tab, 120)
  tab.click("Begin the lesson")
  while not tab.is_visible(notice) {
    regular.sit(tab)
    tab.click("Take another lesson")
  }

  expect regular.paired.size >= 48
  expect tab.has_text(css("dialog"), "may now return")
  wait(1m)
  expect tab.count(css(".stage")) == 0
  tab.click("Carry on")
  var pupil = Pupil { tab }
  pupil.sit(24, (_, _) => true)
  for (shortest, longest) in [(0, 1), (2, 5), (6, 13), (14, 29)] {
    features = pupil.notes.filter(note => shortest <= note.gap <= longest).map(note => note.feature)
    expect features.sorted() == ["color", "color", "markings", "markings", "outline", "outline"]
  }

  // The families that were met just before the notice are still avoided.
  pictured = pupil.slides.flat_map(shown => shown.map(sight => sight.words))
  expect not regular.paired.has_any(Set.of(pictured))

  tab.reload()
  tab.click("Begin the lesson")
  expect tab.is_visible("Slide 1") and not tab.is_visible(notice)
}

test "nothing is counted afresh until the player carries on, and a shorter lesson may still fit" {
  tab = open_tab("/")
  var regular = Regular {}
  regular.use_up(tab, 40)
  begin_lesson(tab, questions: 36)
  tab.reload()
  begin_lesson(tab, questions: 36)
  tab.click("Not now")
  begin_lesson(tab, questions: 12)
  regular.sit(tab)
  expect regular.paired.size == 24
}

test "two tabs that sit lessons at the same time share no specimen, even when few are left" {
  set_time_limit(120s)
  tabs = [open_tab("/"), open_tab("/")]
  var regular = Regular {}
  regular.use_up(tabs[0], 110)
  for tab in tabs { begin_lesson(tab, questions: 12) }
  while tabs.any(tab => tab.count(css(".stage")) == 1) {
    for tab in tabs.filter(open => open.count(css(".stage")) == 1) {
      tab.store(:local, "recent", none)
      for other in tabs.filter(open => open != tab and open.is_visible("Pause")) {
        if not other.is_visible("Resume") { other.click("Pause") }
      }

      if tab.is_visible("Resume") { tab.click("Resume") }
      regular.watch(tab)
    }
  }

  expect regular.paired.size == 48
}

test "a lesson stops to say so, if another tab has used up the collection since it began" {
  set_time_limit(120s)
  var pupil = begin_lesson(open_tab("/"))
  tab = pupil.tab
  pupil.sit(2, (_, _) => true)
  tab.store(:local, "seen", json.encode(all_but([])))
  while not tab.is_visible(notice) {
    tab.press("left")
    wait(3s)
  }

  stopped_on = tab.texts(css("h1"))
  tab.click("Not now")
  tab.click("Resume")
  wait(1m)
  expect tab.texts(css("h1")) == stopped_on and tab.count(css(".picture")) == 0
  tab.click("Carry on")
  while tab.count(css(".stage")) == 1 {
    tab.press("left")
    wait(10s)
  }

  expect tab.has_text(css(".score"), "of 24")
}

test "a cousin is counted before its question comes, so that no other tab can use it meanwhile" {
  set_time_limit(120s)
  tab = open_tab("/")
  begin_lesson(tab, questions: 12)
  var regular = Regular {}
  while tab.count(css(".stage")) == 1 {
    saved = json.decode<Seen>(tab.stored(:local, "seen") else panic("nothing was counted"))
    regular.watch(tab)
    if tab.count(css(".pair")) == 0 { continue }
    counted =
      all_families().flat_map(members_of).filter(specimen => saved.has(specimen)).map(describe)
    for side in ["left", "right"] { expect counted.has(tab.name_of(css(".{side} .picture"))) }
  }
}

test "a tab that was frozen while another used up the collection finds that out before it teaches" {
  tab = open_tab("/")
  is_under_way = each(false, true)
  if is_under_way { tab.click("Begin the lesson") }
  tab.store(:local, "seen", json.encode(all_but([])), is_heard: false)
  if is_under_way { wait(3s) } else { tab.click("Begin the lesson") }
  expect tab.is_visible(notice)
}
