// Finishing a lesson early, from the offer in the pause to the card that it makes.
import json
import test_tabs { BrowserTab, css, open_tab, wait }
import ./rules/samples { all_but }
import ./testing/pupil { Pupil, begin_lesson }
import ./testing/steps {
  choose, each_card_in, open_row, saved_by, says, score_in, scores_after_reload, scores_in,
}
import ./testing/stored { stored_cards }

with test_tabs

fn offer_in(tab: BrowserTab) -> Text { tab.texts(css("#early-offer")).join("") }

// The name, gap and mark of each question, on all the pages of "Every question".
fn questions_in(tab: BrowserTab) -> List<(Text, Text, Text)> {
  var rows = List<(Text, Text, Text)>()
  loop {
    (gaps, marks) = (tab.texts(css("#review td.gap")), tab.texts(css("#review .mark")))
    for at, name in tab.texts(css("#review td.seen i")) { rows.push((name, gaps[at], marks[at])) }
    if tab.count("Next page") == 0 or tab.is_disabled("Next page") { return rows }
    tab.click("Next page")
  }
}

// The same, as the pupil noted them during the lesson.
fn Pupil.noted(self) -> List<(Text, Text, Text)> {
  @notes.map(note => {
    name = @names.get(note.original.words) else panic("it was studied")
    (Text(name), "{note.gap}", Text(if note.is_right { "Right" } else { "Missed" }))
  })
}

test "finishing during the 12th feedback opens a card of 12, which is dated then and saved once" {
  set_time_limit(120s)
  tab = open_tab("/")
  var pupil = begin_lesson(tab, questions: 24)
  pupil.give(12)
  tab.click("Pause")
  expect offer_in(tab) == "If you finish early, your card will have 12 answers."
  wait(1h)
  before = Clock.now()
  tab.click("Finish early")
  expect score_in(tab) == "9 of 12" and questions_in(tab) == pupil.noted()
  saved = stored_cards(tab)
  expect saved.size == 1 and before <= saved[0].finished_at <= Clock.now()

  wait(10m)
  expect score_in(tab) == "9 of 12" and tab.count(css(".stage")) == 0
  expect scores_after_reload(tab) == ["9 of 12"] and tab.browser_messages() == []
}

test "a question that's open when the lesson is finished is neither right nor missed" {
  set_time_limit(120s)
  tab = open_tab("/")
  var pupil = begin_lesson(tab, questions: 36)
  pupil.give(24)
  wait(2s)
  pupil.study_until_asked()
  tab.click("Pause")
  tab.press("left")
  expect offer_in(tab) == "If you finish early, your card will have 24 answers."
  tab.click("Finish early")
  expect score_in(tab) == "18 of 24" and questions_in(tab) == pupil.noted()
}

test "answers past a set of 12 are left off the card, as the pause said" {
  set_time_limit(120s)
  (questions, given, size, score, last) = each(
    (24, 13, 12, "9 of 12", "answer"),
    (24, 23, 12, "9 of 12", "11"),
    (36, 35, 24, "18 of 24", "11"),
  )

  tab = open_tab("/")
  var pupil = begin_lesson(tab, questions: questions)
  pupil.give(given)
  wait(2s)
  tab.click("Pause")
  expect offer_in(tab)
    == "If you finish early, your card will have {size} answers. It takes them in sets of 12 to stay balanced, so your last {last} would be left off."
  tab.click("Finish early")
  expect score_in(tab) == score and questions_in(tab) == pupil.noted()[..size]
}

test "the pause says when a lesson can finish early, and one that's resumed ends with one card" {
  set_time_limit(120s)
  tab = open_tab("/")
  var pupil = begin_lesson(tab, questions: 24)
  for (count, offer) in [
    (0, "You can finish early after 12 more answers, since a card needs 12."),
    (11, "You can finish early after 1 more answer, since a card needs 12."),
    (1, "If you finish early, your card will have 12 answers."),
  ] {
    pupil.give(count)
    tab.click("Pause")
    expect offer_in(tab) == offer and tab.is_disabled("Finish early") == (pupil.notes.size < 12)
    tab.click("Resume")
  }

  pupil.give(12)
  wait(2s)
  expect score_in(tab) == "19 of 24" and scores_after_reload(tab) == ["19 of 24"]
}

test "a lesson of 12 doesn't promise that it can finish early" {
  tab = open_tab("/")
  var pupil = begin_lesson(tab, questions: 12)
  pupil.give(3)
  tab.click("Pause")
  expect tab.is_disabled("Finish early")
  expect offer_in(tab)
    == "This lesson is too short to finish early. Its card will be ready after 9 more answers."
}

test "a lesson that could have finished early gets no card if it's left or reloaded" {
  set_time_limit(120s)
  tab = open_tab("/")
  var pupil = begin_lesson(tab, questions: 24)
  pupil.give(12)
  tab.click("Pause")
  is_left = each(true, false)
  if is_left { tab.click("Leave the lesson") } else { tab.reload() }
  expect tab.is_visible("Begin the lesson") and scores_after_reload(tab) == []
  expect tab.browser_messages().has("Leave site?") == not is_left
}

test "finishing early isn't offered after the last answer, which has made the one card" {
  set_time_limit(120s)
  tab = open_tab("/")
  var pupil = begin_lesson(tab, questions: 24)
  pupil.give(24)
  tab.click("Pause")
  expect not tab.is_visible("Finish early") and offer_in(tab) == ""
  tab.click(each("Resume", "Leave the lesson"))
  wait(2s)
  expect score_in(tab) == "18 of 24" and scores_after_reload(tab) == ["18 of 24"]
}

test "on a phone the pause fits and keeps the focus on Resume, and the keyboard can finish early" {
  set_time_limit(120s)
  tab = open_tab("/")
  tab.resize(390, 700)
  var pupil = begin_lesson(tab, questions: 24)
  pupil.give(14)
  tab.press("p")
  expect tab.is_focused("Resume") and not tab.overflows_horizontally(css("dialog"))
  for box in tab.bounding_boxes(css("dialog, dialog button")) {
    expect box.x >= 0 and box.x + box.width <= 390 and box.y >= 0 and box.y + box.height <= 700
  }

  tab.press("shift+tab")
  expect tab.is_focused("Finish early")
  tab.press("enter")
  expect score_in(tab) == "9 of 12" and tab.is_focused(css(".report"))
}

test "cards that were finished early are charted, pooled and carried in a file like any others" {
  set_time_limit(3m)
  first = open_tab("/", browser: "A")
  for (questions, given) in [(24, 12), (36, 24)] {
    var pupil = begin_lesson(first, questions: questions)
    pupil.give(given)
    wait(2s)
    pupil.study_until_asked()
    first.click("Pause")
    first.click("Finish early")
    first.click("Back to the start")
  }

  first.click("Open the gradebook")
  expect scores_in(first) == ["18 of 24", "9 of 12"] and first.count(css("#trend .point")) == 2
  for row in 1..=2 {
    open_row(first, row)
    first.click("All 2 lessons")
    expect score_in(first) == "27 of 36"
    first.click("Back to the gradebook")
  }

  second = open_tab("/", browser: "B")
  second.click("Open the gradebook")
  choose(second, saved_by(first))
  expect says(second, "Its cards: 2 new, 0 already here and 0 unreadable.")
  second.click("Bring it in")
  expect each_card_in(second) == each_card_in(first)
}

fn Pupil.pictured(self) -> Set<Text> {
  Set.of(@slides.flat_map(shown => shown.map(sight => sight.words)))
}

test "a double click makes one card, and the next lesson is as long as was chosen, and all new" {
  set_time_limit(3m)
  tab = open_tab("/")
  var pupil = begin_lesson(tab, questions: 24)
  pupil.give(12)
  tab.click("Pause")
  tab.double_click("Finish early")
  expect score_in(tab) == "9 of 12" and not tab.is_visible("All 2 lessons")

  // Without the list of families, it's the count alone that keeps specimens from returning.
  tab.store(:local, "recent", none)
  tab.click("Take another lesson")
  expect tab.name_of(css(".pips")) == "0 of 24 questions answered"
  var next = Pupil { tab }
  next.sit(24, (_, _) => true)
  expect not next.pictured().has_any(pupil.pictured())
  expect scores_after_reload(tab) == ["24 of 24", "9 of 12"]
}

test "two paused tabs that finish early, one after the other, keep a card each" {
  set_time_limit(120s)
  tabs = [open_tab("/"), open_tab("/")]
  for at, tab in tabs {
    var pupil = begin_lesson(tab, questions: 24)
    pupil.sit(12, (_, _) => at == 0)
    tab.click("Pause")
  }

  for tab in tabs { tab.click("Finish early") }
  for tab in tabs {
    expect scores_after_reload(tab).sorted() == ["0 of 12", "12 of 12"]
  }
}

test "a lesson that has run out of specimens can finish early, and nothing is counted afresh" {
  set_time_limit(120s)
  tab = open_tab("/")
  var pupil = begin_lesson(tab, questions: 36)
  pupil.give(12)
  spent = json.encode(all_but([]))
  tab.store(:local, "seen", spent)
  while not tab.is_visible("Not now") {
    tab.press("left")
    wait(3s)
  }

  tab.click("Not now")
  tab.click("Finish early")
  expect score_in(tab) == "9 of 12" and tab.stored(:local, "seen") == spent
}
