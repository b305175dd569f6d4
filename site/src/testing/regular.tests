// A regular, who takes lesson after lesson and never forgets a picture.
import test_tabs { BrowserTab, css, wait }
import ./pupil { begin_lesson }

// Pictures go by their descriptions. `studied` has those that this lesson has yet to ask about.
pub data Regular { seen: Set<Text> = Set(), studied: Set<Text> = Set(), paired: Set<Text> = Set() }

// Takes in one slide, and waits for the next.
pub fn Regular.watch(edit self, tab: BrowserTab) {
  if tab.count(css(".study")) == 1 {
    specimen = tab.name_of(css(".study .picture"))
    expect not @seen.has(specimen)
    @studied.add(specimen)
    @seen.add(specimen)
    wait(3s)
    return
  }

  tab.press("left")
  specimen = tab.name_of(css(".original .picture"))
  cousin = tab.name_of(css(".cousin .picture"))
  expect @studied.has(specimen) and not @paired.has(specimen)
  expect not @seen.has(cousin)
  @seen.add(cousin)
  for pictured in [specimen, cousin] { @paired.add(pictured) }
  wait(2s)
}

// Watches the lesson that has begun, to its end.
pub fn Regular.sit(edit self, tab: BrowserTab) {
  @studied = Set()
  while tab.count(css(".stage")) == 1 { @watch(tab) }
}

// Goes from the first screen through a lesson, and back to it.
pub fn Regular.take_lesson(edit self, tab: BrowserTab, questions: Int) {
  begin_lesson(tab, questions: questions)
  @sit(tab)
  tab.click("Back to the start")
}
