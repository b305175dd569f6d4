import test_tabs { css, open_tab, wait }
import ./testing/pupil { begin_lesson, look_at }

with test_tabs

test "every pair in a lesson is an untested specimen and a cousin that was never shown" {
  set_time_limit(120s)
  var pupil = begin_lesson(open_tab("/"))
  pupil.sit(24, (_, _) => true)
  expect pupil.tab.count(css(".stage")) == 0
  for round in pupil.notes.chunks(4) {
    gaps = round.map(note => note.gap).sorted()
    expect gaps[0] <= 1 < gaps[1] <= 5 < gaps[2] <= 13 < gaps[3] <= 29
  }
}

test "a specimen stays for three seconds, and a question until it's answered" {
  tab = begin_lesson(open_tab("/")).tab
  wait(2900ms)
  expect tab.is_visible("Slide 1")
  wait(100ms)
  expect tab.is_visible("Slide 2")
  wait(2m)
  asked_on = tab.texts(css("h1"))
  wait(1h)
  expect tab.texts(css("h1")) == asked_on and tab.count(css(".choice")) == 2
}

test "a wrong pick is marked, and can't be taken back" {
  var pupil = begin_lesson(open_tab("/"))
  tab = pupil.tab
  pupil.answer((_, _) => false)
  tab.fire_event(css(".choice.original"), "click")
  expect tab.texts(css(".choice.picked .label")) == ["Its cousin"]
  expect look_at(tab, ".original .picture") == pupil.notes[0].original
  expect tab.name_of(css(".pips")) == "1 of 24 questions answered"
  expect tab.count(css(".pips .wrong")) == 1 and tab.count(css(".pips .right")) == 0
}

test "the teacher's feedback gives the gap that the pupil counted" {
  var pupil = begin_lesson(open_tab("/"))
  for number in 0..8 {
    pupil.answer((gap, _) => gap < 6)
    note = pupil.notes[number]
    verdict = if note.is_right { "Right" } else { "Missed" }
    between = if note.gap == 0 { "nothing" } else { "{note.gap} slide" }
    expect pupil.tab.has_text(css(".speech"), "{verdict}, with {between}")
    expect pupil.tab.has_text(css(".speech"), "The clue was its {note.feature}")
    wait(2s)
  }
}

test "the teacher's aside changes every six slides, and the first is back on slides 67 to 72" {
  set_time_limit(120s)
  tab = open_tab("/")
  begin_lesson(tab, questions: 36)
  var asides = Map<Int, Text>()
  for slide in 1..=72 {
    expect tab.is_visible("Slide {slide}")
    is_study = tab.count(css(".study")) == 1
    if is_study { asides[slide] = tab.texts(css(".speech p"))[0] } else { tab.press("left") }
    wait(if is_study { 3s } else { 2s })
  }

  promise = "There will be a quiz, and it will come when you don't expect it."
  for (first, last, aside) in [
    (1, 6, promise),
    (7, 12, "Note the outline, the color and the markings."),
    (67, 72, promise),
  ] {
    said = asides.keys().filter(slide => first <= slide <= last).map(slide => asides[slide])
    expect not said.is_empty() and said.all(words => words == aside)
  }
}

test "the arrow keys answer, but not during study, in a pause or when they're held down" {
  var pupil = begin_lesson(open_tab("/"))
  tab = pupil.tab
  tab.key_down("left")
  pupil.study_until_asked()
  tab.key_repeat("left")
  tab.key_up("left")
  tab.press("p")
  tab.press("right")
  tab.press("p")
  expect tab.name_of(css(".pips")) == "0 of 24 questions answered"

  for _ in 0..6 {
    pupil.study_until_asked()
    tab.press(pupil.decide((_, _) => true))
    wait(2s)
  }

  expect tab.count(css(".pips .right")) == 6
}

test "a pause hides the specimen, and gives it no more time and no less" {
  tab = begin_lesson(open_tab("/")).tab
  wait(2s)
  tab.click("Pause")
  wait(1h)
  expect tab.count(css(".picture")) == 0
  tab.click("Resume")
  wait(900ms)
  expect tab.is_visible("Slide 1") and tab.count(css(".picture")) == 1
  wait(100ms)
  expect tab.is_visible("Slide 2")
}

test "a pause hides a question too, and its feedback stays for two seconds in all" {
  var pupil = begin_lesson(open_tab("/"))
  tab = pupil.tab
  pupil.study_until_asked()
  asked = tab.screen()
  tab.click("Pause")
  expect tab.count(css(".picture")) == 0
  tab.click("Resume")
  expect tab.screen() == asked

  pupil.answer((_, _) => true)
  wait(1s)
  tab.click("Pause")
  wait(1h)
  expect tab.count(css(".picture")) == 0
  tab.click("Resume")
  wait(900ms)
  expect tab.is_visible("Slide {pupil.slides.size}") and tab.is_visible("The one you saw")
  wait(100ms)
  expect tab.is_visible("Slide {pupil.slides.size + 1}")
}

test "no slides go by while the tab is hidden" {
  tab = begin_lesson(open_tab("/")).tab
  tab.hide()
  wait(1m)
  tab.show()
  tab.click("Resume")
  expect tab.is_visible("Slide 1")
}

test "a lesson that's left is dropped, and the next one starts afresh" {
  var pupil = begin_lesson(open_tab("/"))
  tab = pupil.tab
  pupil.answer((_, _) => true)
  wait(1s)
  tab.click("Pause")
  tab.click("Leave the lesson")
  tab.click("Begin the lesson")
  wait(2900ms)
  expect tab.is_visible("Slide 1") and tab.name_of(css(".pips")) == "0 of 24 questions answered"
  expect tab.name_of(css(".picture")) != pupil.slides[0][0].words
}

test "a lesson has as many questions as were chosen" {
  questions = each(12, 36)
  tab = open_tab("/")
  begin_lesson(tab, questions: questions)
  expect tab.name_of(css(".pips")) == "0 of {questions} questions answered"
}

test "a pair is painted differently just when it differs in color" {
  set_time_limit(120s)
  var pupil = begin_lesson(open_tab("/"))
  for number in 0..12 {
    pupil.answer((_, _) => true)
    paints = ["left", "right"].map(side => pupil.tab.attribute(css(".{side} .picture"), "style"))
    expect (paints[0] != paints[1]) == (pupil.notes[number].feature == "color")
    wait(2s)
  }
}

test "two new players get different specimens, and their questions at different times" {
  set_time_limit(120s)
  lessons = ["first", "second"].map(browser => {
    var pupil = begin_lesson(open_tab("/", browser: browser))
    pupil.sit(6, (_, _) => true)
    pupil.tab.close()
    (pupil.slides[0], pupil.notes.map(note => note.slide))
  })

  expect lessons[0].0 != lessons[1].0 and lessons[0].1 != lessons[1].1
}
