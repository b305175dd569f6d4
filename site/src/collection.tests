// The count of specimens and the list of families, which keep one lesson from repeating another.
import json
import random
import test_tabs { BrowserTab, css, open_tab, wait }
import ./rules/recent { Recent }
import ./rules/samples { all_but, families_of }
import ./rules/seen { Seen }
import ./rules/specimen { all_families, members_of, on_display }
import ./testing/pupil { Pupil, begin_lesson }
import ./testing/regular { Regular }
import ./testing/steps { attributes_in, choose, saved_by }
import ./testing/stored { stored_count, stored_families, tab_with_an_old_card }
import ./words/names { describe }

with test_tabs

test "the 480 questions of a newcomer's first 20 lessons picture 960 different specimens" {
  set_time_limit(10m)
  tab = open_tab("/")
  var regular = Regular {}
  for lesson in 1..=20 {
    tab.click("Begin the lesson")
    expect not tab.has_text(css("body"), "collection")
    regular.sit(tab)
    tab.reload()
    if lesson == 10 {
      tab.click("Erase them")
      tab.click("Erase")
    }
  }

  expect regular.paired.size == 960
}

test "after a file with no cards is brought in, ten lessons picture nothing that its browser did" {
  set_time_limit(10m)
  first = open_tab("/", browser: "A")
  var regular = Regular {}
  for _ in 0..20 {
    first.click("Begin the lesson")
    regular.sit(first)
    first.reload()
  }

  first.click("Begin the lesson")
  while first.name_of(css(".pips")) != "12 of 24 questions answered" { regular.watch(first) }
  regular.seen.extend(attributes_in(first, "main", ".picture", "aria-label"))
  first.click("Pause")
  first.click("Leave the lesson")
  first.click("Erase them")
  first.click("Erase")
  first.click("Open the gradebook")
  file = saved_by(first)
  first.close()

  tab = open_tab("/", browser: "B")
  tab.click("Open the gradebook")
  choose(tab, file)
  expect tab.has_text(css("dialog"), "0 new, 0 already here and 0 unreadable")
  tab.click("Bring it in")
  var newcomer = Regular {}
  for _ in 0..10 {
    tab.reload()
    tab.click("Begin the lesson")
    expect not tab.has_text(css("body"), "collection")
    newcomer.sit(tab)
  }

  expect newcomer.paired.size == 480 and not newcomer.seen.has_any(regular.seen)
}

// Looks at each page of the report card that's open, and closes it.
fn Regular.read_card(edit self, tab: BrowserTab) {
  loop {
    @seen.extend(attributes_in(tab, "main", ".picture", "aria-label"))
    if tab.count("Next page") == 0 or tab.is_disabled("Next page") { break }
    tab.click("Next page")
  }

  tab.click("Back to the start")
}

type Visit = whole_lesson | left_lesson | reloaded_lesson | oldest_card | erasure

test "whatever a regular has done, a cousin is new and its specimen was only on its study slide" {
  set_time_limit(5m)
  var rng = random.new(each(0..3)), regular = Regular {}
  tab = tab_with_an_old_card()
  var visits = Visit.all.list() + Visit.all
  rng.shuffle(edit visits)
  for visit in visits + [Visit.whole_lesson, :whole_lesson] {
    // As if enough other families had gone by for any of these to return.
    tab.store(:local, "recent", none)
    cards = tab.count(css(".cards button"))
    match visit {
      :whole_lesson => {
        begin_lesson(tab, questions: 12)
        regular.sit(tab)
        regular.read_card(tab)
      }
      :left_lesson | :reloaded_lesson => {
        begin_lesson(tab, questions: 12)
        regular.studied = Set()
        for _ in 0..rng.below(20) { regular.watch(tab) }
        regular.seen.extend(attributes_in(tab, "main", ".picture", "aria-label"))
        if visit == :reloaded_lesson {
          tab.reload()
        } else {
          tab.click("Pause")
          tab.click("Leave the lesson")
        }
      }
      :oldest_card => if cards > 0 {
        tab.click(css(".cards button:last-child"))
        regular.read_card(tab)
      }
      :erasure => if cards > 0 {
        tab.click("Erase them")
        tab.click("Erase")
      }
    }
  }
}

const notice = "You've been through the whole collection"

// Makes it as if the regular had seen all but `count` families of shells.
fn Regular.use_up(edit self, tab: BrowserTab, count: Int) {
  spared = families_of(:shell).first_items(count).list()
  tab.store(:local, "seen", json.encode(all_but(spared)))
  @seen.extend(
    all_families().filter(family => not spared.has(family)).flat_map(members_of).map(describe)
  )
}

test "a regular is told once that the collection has run out, and then has a whole lesson" {
  set_time_limit(120s)
  tab = open_tab("/")
  var regular = Regular {}
  regular.use_up(tab, 120)
  tab.click("Begin the lesson")
  while not tab.is_visible(notice) {
    regular.sit(tab)
    tab.click("Take another lesson")
  }

  expect regular.paired.size >= 48
  expect tab.has_text(css("dialog"), "may now return")
  wait(1m)
  expect tab.count(css(".stage")) == 0
  tab.click("Carry on")
  var pupil = Pupil { tab }
  pupil.sit(24, (_, _) => true)
  for (shortest, longest) in [(0, 1), (2, 5), (6, 13), (14, 29)] {
    features = pupil.notes.filter(note => shortest <= note.gap <= longest).map(note => note.feature)
    expect features.sorted() == ["color", "color", "markings", "markings", "outline", "outline"]
  }

  // The families that were met just before the notice are still avoided.
  pictured = pupil.slides.flat_map(shown => shown.map(sight => sight.words))
  expect not regular.paired.has_any(Set.of(pictured))

  tab.reload()
  tab.click("Begin the lesson")
  expect tab.is_visible("Slide 1") and not tab.is_visible(notice)
}

test "nothing is counted afresh until the player carries on, and a shorter lesson may still fit" {
  tab = open_tab("/")
  var regular = Regular {}
  regular.use_up(tab, 40)
  begin_lesson(tab, questions: 36)
  tab.reload()
  begin_lesson(tab, questions: 36)
  tab.click("Not now")
  begin_lesson(tab, questions: 12)
  regular.sit(tab)
  expect regular.paired.size == 24
}

test "two tabs that sit lessons at the same time share no specimen, even when few are left" {
  set_time_limit(120s)
  tabs = [open_tab("/"), open_tab("/")]
  var regular = Regular {}
  regular.use_up(tabs[0], 110)
  for tab in tabs { begin_lesson(tab, questions: 12) }
  while tabs.any(tab => tab.count(css(".stage")) == 1) {
    for tab in tabs.filter(open => open.count(css(".stage")) == 1) {
      tab.store(:local, "recent", none)
      for other in tabs.filter(open => open != tab and open.is_visible("Pause")) {
        if not other.is_visible("Resume") { other.click("Pause") }
      }

      if tab.is_visible("Resume") { tab.click("Resume") }
      regular.watch(tab)
    }
  }

  expect regular.paired.size == 48
}

test "a lesson stops to say so, if another tab has used up the collection since it began" {
  set_time_limit(120s)
  var pupil = begin_lesson(open_tab("/"))
  tab = pupil.tab
  pupil.sit(2, (_, _) => true)
  tab.store(:local, "seen", json.encode(all_but([])))
  while not tab.is_visible(notice) {
    tab.press("left")
    wait(3s)
  }

  stopped_on = tab.texts(css("h1"))
  tab.click("Not now")
  tab.click("Resume")
  wait(1m)
  expect tab.texts(css("h1")) == stopped_on and tab.count(css(".picture")) == 0
  tab.click("Carry on")
  while tab.count(css(".stage")) == 1 {
    tab.press("left")
    wait(10s)
  }

  expect tab.has_text(css(".score"), "of 24")
}

test "a cousin is counted before its question comes, so that no other tab can use it meanwhile" {
  set_time_limit(120s)
  tab = open_tab("/")
  begin_lesson(tab, questions: 12)
  var regular = Regular {}
  while tab.count(css(".stage")) == 1 {
    saved = json.decode<Seen>(tab.stored(:local, "seen") else panic("nothing was counted"))
    regular.watch(tab)
    if tab.count(css(".pair")) == 0 { continue }
    counted =
      all_families().flat_map(members_of).filter(specimen => saved.has(specimen)).map(describe)
    for side in ["left", "right"] { expect counted.has(tab.name_of(css(".{side} .picture"))) }
  }
}

test "a tab that was frozen while another used up the collection finds that out before it teaches" {
  tab = open_tab("/")
  is_under_way = each(false, true)
  if is_under_way { tab.click("Begin the lesson") }
  tab.store(:local, "seen", json.encode(all_but([])), is_heard: false)
  if is_under_way { wait(3s) } else { tab.click("Begin the lesson") }
  expect tab.is_visible(notice)
}

test "a specimen doesn't come back in a later lesson, even one that follows a reload" {
  set_time_limit(120s)
  tab = open_tab("/")
  var names = List<Text>()
  for _ in 0..7 {
    tab.click("Begin the lesson")
    for _ in 0..15 {
      names += tab.texts(css(".study figcaption"))
      is_question = tab.count(css(".pair")) == 1
      tab.press("left")
      wait(if is_question { 2s } else { 3s })
    }

    tab.reload()
  }

  // Among this many, chance alone would repeat about five.
  expect names.size > 70 and Set.of(names).size == names.size
}

test "a lesson avoids all of the 180 families on the saved list" {
  set_time_limit(120s)
  beetles = families_of(:beetle)
  tab = open_tab("/")
  tab.store(:local, "recent", json.encode(Recent { families: beetles }))
  var pupil = begin_lesson(tab, questions: 12)
  pupil.sit(12, (_, _) => true)
  words = pupil.slides.flat_map(shown => shown.map(sight => sight.words)).join(" ")
  for name in ["beetle", "ladybird", "weevil", "scarab"] { expect not words.contains(name) }
  expect beetles.size == 180 and words.contains("shell") and words.contains("pod")
}

test "a lesson that's resumed avoids what another tab has shown in the meantime" {
  set_time_limit(120s)
  var first = begin_lesson(open_tab("/"))
  first.tab.hide()
  var second = begin_lesson(open_tab("/"))
  second.sit(24, (_, _) => true)
  first.tab.show()
  first.tab.click("Resume")
  first.sit(24, (_, _) => true)
  expect first.names.values().filter(name => second.names.values().has(name)) == []
  expect first.tab.texts(css(".score strong")) == ["24 of 24"]
}

test "a lesson avoids the specimens that were just seen on an old report card" {
  set_time_limit(120s)
  tab = tab_with_an_old_card()
  tab.click(css(".past strong"))
  var reviewed = tab.texts(css("td:nth-child(2) i"))
  for _ in 0..2 {
    tab.click("Next page")
    reviewed += tab.texts(css("td:nth-child(2) i"))
  }

  tab.click("Take another lesson")
  var pupil = Pupil { tab }
  pupil.sit(24, (_, _) => true)
  expect Set.of(reviewed).size == 36
  expect pupil.names.values().filter(name => reviewed.has(name)) == []
}

test "wherever the player goes, each picture is counted, and lessons will avoid its family" {
  set_time_limit(5m)
  sorters = ["Gap", "Difference", "Answer"].map(column => css("th button", text: column))
  controls = sorters + [
    css(".cards button"), "Next page", "Back to the start", "Take another lesson",
    css(".choice.left"), "Pause",
  ]

  var rng = random.new(each(0..4))
  tab = tab_with_an_old_card()
  for _ in 0..12 {
    saved = stored_count(tab)
    counted = stored_families(tab).flat_map(members_of).filter(member => saved.has(member))
      + on_display.flat_map(exhibit => members_of(exhibit.family))
    known = Set.of(counted.map(describe))
    pictures = attributes_in(tab, "main", ".picture", "aria-label")
    expect pictures.size == tab.count(css(".picture"))
    expect pictures.filter(words => not known.has(words)) == []

    offered: List<Text> = if tab.is_visible("Resume") {
      ["Resume", "Leave the lesson"]
    } else {
      controls.filter(control => tab.count(control) == 1 and tab.is_enabled(control))
    }

    tab.click(offered[rng.below(offered.size)])
    wait(10s)
  }
}
