import test_tabs { css, open_tab, wait }
import ../testing/pupil { begin_lesson, look_at }

with test_tabs

test "a wrong pick is marked, and can't be taken back" {
  var pupil = begin_lesson(open_tab("/"))
  tab = pupil.tab
  pupil.answer((_, _) => false)
  tab.fire_event(css(".choice.original"), "click")
  expect tab.texts(css(".choice.picked .label")) == ["Its cousin"]
  expect look_at(tab, ".original .picture") == pupil.notes[0].original
  expect tab.name_of(css(".pips")) == "1 of 24 questions answered"
  expect tab.count(css(".pips .wrong")) == 1 and tab.count(css(".pips .right")) == 0
}

test "the teacher's feedback gives the gap that the pupil counted" {
  var pupil = begin_lesson(open_tab("/"))
  for number in 0..8 {
    pupil.answer((gap, _) => gap < 6)
    note = pupil.notes[number]
    verdict = if note.is_right { "Right" } else { "Missed" }
    between = if note.gap == 0 { "nothing" } else { "{note.gap} slide" }
    expect pupil.tab.has_text(css(".speech"), "{verdict}, with {between}")
    expect pupil.tab.has_text(css(".speech"), "The clue was its {note.feature}")
    wait(2s)
  }
}

test "the teacher's aside changes every six slides, and the first is back on slides 67 to 72" {
  set_time_limit(120s)
  tab = open_tab("/")
  begin_lesson(tab, questions: 36)
  var asides = Map<Int, Text>()
  for slide in 1..=72 {
    expect tab.is_visible("Slide {slide}")
    is_study = tab.count(css(".study")) == 1
    if is_study { asides[slide] = tab.texts(css(".speech p"))[0] } else { tab.press("left") }
    wait(if is_study { 3s } else { 2s })
  }

  promise = "There will be a quiz, and it will come when you don't expect it."
  for (first, last, aside) in [
    (1, 6, promise),
    (7, 12, "Note the outline, the color and the markings."),
    (67, 72, promise),
  ] {
    said = asides.keys().filter(slide => first <= slide <= last).map(slide => asides[slide])
    expect not said.is_empty() and said.all(words => words == aside)
  }
}

test "the arrow keys answer, but not during study, in a pause or when they're held down" {
  var pupil = begin_lesson(open_tab("/"))
  tab = pupil.tab
  tab.key_down("left")
  pupil.study_until_asked()
  tab.key_repeat("left")
  tab.key_up("left")
  tab.press("p")
  tab.press("right")
  tab.press("p")
  expect tab.name_of(css(".pips")) == "0 of 24 questions answered"

  for _ in 0..6 {
    pupil.study_until_asked()
    tab.press(pupil.decide((_, _) => true))
    wait(2s)
  }

  expect tab.count(css(".pips .right")) == 6
}

test "a pause hides the specimen, and gives it no more time and no less" {
  tab = begin_lesson(open_tab("/")).tab
  wait(2s)
  tab.click("Pause")
  wait(1h)
  expect tab.count(css(".picture")) == 0
  tab.click("Resume")
  wait(900ms)
  expect tab.is_visible("Slide 1") and tab.count(css(".picture")) == 1
  wait(100ms)
  expect tab.is_visible("Slide 2")
}

test "a pause hides a question too, and its feedback stays for two seconds in all" {
  var pupil = begin_lesson(open_tab("/"))
  tab = pupil.tab
  pupil.study_until_asked()
  asked = tab.screen()
  tab.click("Pause")
  expect tab.count(css(".picture")) == 0
  tab.click("Resume")
  expect tab.screen() == asked

  pupil.answer((_, _) => true)
  wait(1s)
  tab.click("Pause")
  wait(1h)
  expect tab.count(css(".picture")) == 0
  tab.click("Resume")
  wait(900ms)
  expect tab.is_visible("Slide {pupil.slides.size}") and tab.is_visible("The one you saw")
  wait(100ms)
  expect tab.is_visible("Slide {pupil.slides.size + 1}")
}

test "the pause notice doesn't say that a card will be lost, once it's been saved" {
  set_time_limit(120s)
  tab = open_tab("/")
  var pupil = begin_lesson(tab, questions: 12)
  pupil.sit(11, (_, _) => true)
  pupil.answer((_, _) => true)
  tab.click("Pause")
  expect not tab.has_text(css("dialog"), "no report card")
  tab.click("Leave the lesson")
  expect tab.texts(css(".score strong")) == ["12 of 12"]
}
