// A regular, who takes lesson after lesson in one browser and never forgets a picture.
import random
import test_tabs { BrowserTab, css, open_tab, wait }
import ./archive { begin_short_lesson, tab_with_an_old_card }
import ./pupil { attributes_in }

with test_tabs

// Pictures go by their descriptions. `studied` has those that this lesson has yet to ask about.
data Regular { seen: Set<Text> = Set(), studied: Set<Text> = Set(), paired: Set<Text> = Set() }

// Takes in one slide, and waits for the next.
fn Regular.watch(edit self, tab: BrowserTab) {
  if tab.count(css(".study")) == 1 {
    specimen = tab.name_of(css(".study .picture"))
    if not @seen.has(specimen) { @studied.add(specimen) }
    @seen.add(specimen)
    wait(3s)
    return
  }

  tab.press("left")
  specimen = tab.name_of(css(".original .picture"))
  cousin = tab.name_of(css(".cousin .picture"))
  expect @studied.has(specimen) and not @paired.has(specimen)
  expect not @seen.has(cousin)
  @seen.add(cousin)
  for pictured in [specimen, cousin] { @paired.add(pictured) }
  wait(2s)
}

fn Regular.sit(edit self, tab: BrowserTab) {
  @studied = Set()
  while tab.count(css(".stage")) == 1 { @watch(tab) }
}

test "the 480 questions of a newcomer's first 20 lessons picture 960 different specimens" {
  set_time_limit(10m)
  tab = open_tab("/")
  var regular = Regular {}
  for lesson in 1..=20 {
    tab.click("Begin the lesson")
    expect not tab.has_text(css("body"), "collection")
    regular.sit(tab)
    tab.reload()
    if lesson == 10 {
      tab.click("Erase them")
      tab.click("Erase")
    }
  }

  expect regular.paired.size == 960
}

// Looks at each page of the report card that's open, and closes it.
fn Regular.read_card(edit self, tab: BrowserTab) {
  loop {
    @seen.extend(attributes_in(tab, "main", ".picture", "aria-label"))
    if tab.count("Next page") == 0 or tab.is_disabled("Next page") { break }
    tab.click("Next page")
  }

  tab.click("Back to the start")
}

type Visit = whole_lesson | left_lesson | reloaded_lesson | oldest_card | erasure

test "whatever a regular has done, a cousin is new and its specimen was only on its study slide" {
  set_time_limit(5m)
  var rng = random.new(each(0..3)), regular = Regular {}
  tab = tab_with_an_old_card()
  var visits = Visit.all.list() + Visit.all
  rng.shuffle(edit visits)
  for visit in visits + [Visit.whole_lesson, :whole_lesson] {
    // As if enough other families had gone by for any of these to return.
    tab.store(:local, "recent", none)
    cards = tab.count(css(".cards button"))
    match visit {
      :whole_lesson => {
        _ = begin_short_lesson(tab)
        regular.sit(tab)
        regular.read_card(tab)
      }
      :left_lesson | :reloaded_lesson => {
        _ = begin_short_lesson(tab)
        regular.studied = Set()
        for _ in 0..rng.below(20) { regular.watch(tab) }
        regular.seen.extend(attributes_in(tab, "main", ".picture", "aria-label"))
        if visit == :reloaded_lesson {
          tab.reload()
        } else {
          tab.click("Pause")
          tab.click("Leave the lesson")
        }
      }
      :oldest_card => if cards > 0 {
        tab.click(css(".cards button:last-child"))
        regular.read_card(tab)
      }
      :erasure => if cards > 0 {
        tab.click("Erase them")
        tab.click("Erase")
      }
    }
  }
}
