// A regular, who takes lesson after lesson in one browser and never forgets a picture.
import test_tabs { BrowserTab, css, open_tab, wait }

with test_tabs

// Pictures go by their descriptions. `studied` has those that this lesson has yet to ask about.
data Regular { seen: Set<Text> = Set(), studied: Set<Text> = Set(), paired: Set<Text> = Set() }

// Takes in one slide, and waits for the next.
fn Regular.watch(edit self, tab: BrowserTab) {
  if tab.count(css(".study")) == 1 {
    specimen = tab.name_of(css(".study .picture"))
    if not @seen.has(specimen) { @studied.add(specimen) }
    @seen.add(specimen)
    wait(3s)
    return
  }

  tab.press("left")
  specimen = tab.name_of(css(".original .picture"))
  cousin = tab.name_of(css(".cousin .picture"))
  expect @studied.has(specimen) and not @paired.has(specimen)
  expect not @seen.has(cousin)
  @seen.add(cousin)
  for pictured in [specimen, cousin] { @paired.add(pictured) }
  wait(2s)
}

fn Regular.sit(edit self, tab: BrowserTab) {
  @studied = Set()
  while tab.count(css(".stage")) == 1 { @watch(tab) }
}

test "the 480 questions of a newcomer's first 20 lessons picture 960 different specimens" {
  set_time_limit(10m)
  tab = open_tab("/")
  var regular = Regular {}
  for lesson in 1..=20 {
    tab.click("Begin the lesson")
    expect not tab.has_text(css("body"), "collection")
    regular.sit(tab)
    tab.reload()
    if lesson == 10 {
      tab.click("Erase them")
      tab.click("Erase")
    }
  }

  expect regular.paired.size == 960
}
