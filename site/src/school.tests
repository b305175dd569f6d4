import test_tabs { css, open_tab, wait }
import ./testing/pupil { begin_lesson }
import ./testing/steps { has_no_cards }

with test_tabs

test "a lesson has as many questions as were chosen" {
  questions = each(12, 36)
  tab = open_tab("/")
  begin_lesson(tab, questions: questions)
  expect tab.name_of(css(".pips")) == "0 of {questions} questions answered"
}

test "a specimen stays for three seconds, and a question until it's answered" {
  tab = begin_lesson(open_tab("/")).tab
  wait(2900ms)
  expect tab.is_visible("Slide 1")
  wait(100ms)
  expect tab.is_visible("Slide 2")
  wait(2m)
  asked_on = tab.texts(css("h1"))
  wait(1h)
  expect tab.texts(css("h1")) == asked_on and tab.count(css(".choice")) == 2
}

test "no slides go by while the tab is hidden" {
  tab = begin_lesson(open_tab("/")).tab
  tab.hide()
  wait(1m)
  tab.show()
  tab.click("Resume")
  expect tab.is_visible("Slide 1")
}

test "a lesson that's left is dropped, and the next one starts afresh" {
  var pupil = begin_lesson(open_tab("/"))
  tab = pupil.tab
  pupil.answer((_, _) => true)
  wait(1s)
  tab.click("Pause")
  tab.click("Leave the lesson")
  tab.click("Begin the lesson")
  wait(2900ms)
  expect tab.is_visible("Slide 1") and tab.name_of(css(".pips")) == "0 of 24 questions answered"
  expect tab.name_of(css(".picture")) != pupil.slides[0][0].words
}

test "the last answer saves one card, even if it's given twice and the page is then reloaded" {
  set_time_limit(120s)
  tab = open_tab("/")
  var pupil = begin_lesson(tab, questions: 12)
  pupil.sit(11, (_, _) => true)
  pupil.answer((_, _) => false)
  tab.press("left")
  tab.press("right")
  tab.reload()
  expect tab.texts(css(".past strong")) == ["11 of 12"]
}

test "a lesson that's left or reloaded at its last question gets no card" {
  set_time_limit(120s)
  tab = open_tab("/")
  var pupil = begin_lesson(tab, questions: 12)
  pupil.sit(11, (_, _) => true)
  pupil.study_until_asked()
  if each(true, false) {
    tab.click("Pause")
    tab.click("Leave the lesson")
  } else {
    tab.reload()
  }

  expect tab.is_visible("Begin the lesson") and has_no_cards(tab)
}

test "the browser asks before a reload throws a lesson's answers away" {
  tab = open_tab("/")
  var pupil = begin_lesson(tab, questions: 12)
  pupil.sit(3, (_, _) => true)
  tab.reload()
  expect tab.browser_messages() == ["Leave site?"]
}

test "at any stage of a lesson, the warnings about leaving match what leaving then loses" {
  set_time_limit(120s)
  tab = open_tab("/")
  var pupil = begin_lesson(tab, questions: 12)
  answered = each(0, 1, 11, 12)
  for number in 0..answered {
    if number > 0 { wait(2s) }
    pupil.answer((_, _) => true)
  }

  // This is during the feedback, or on the screen that follows it.
  wait(each(0s, 2s))
  is_in_class = tab.is_visible("Pause")
  if is_in_class { tab.click("Pause") }
  was_told = is_in_class and tab.has_text(css("dialog"), "no report card")

  tab.reload()
  has_card = tab.count(css(".past strong")) == 1
  expect was_told == not has_card
  expect tab.browser_messages().has("Leave site?") == (answered > 0 and not has_card)
}
