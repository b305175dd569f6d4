import test_tabs { css, open_tab, wait }
import ./pupil { Pupil }

with test_tabs

fn begin() -> Pupil {
  tab = open_tab("/")
  tab.click("Begin the lesson")
  Pupil { tab }
}

test "every pair in a lesson is an untested specimen and a cousin that was never shown" {
  var pupil = begin()
  pupil.sit(24, (_, _) => true)
  expect pupil.tab.count(css(".stage")) == 0
  for round in pupil.notes.chunks(4) {
    gaps = round.map(note => note.gap).sorted()
    expect gaps[0] <= 1 < gaps[1] <= 5 < gaps[2] <= 13 < gaps[3] <= 29
  }
}

test "a specimen stays for three seconds, and a question until it's answered" {
  tab = begin().tab
  wait(2900ms)
  expect tab.is_visible("Slide 1")
  wait(100ms)
  expect tab.is_visible("Slide 2")
  wait(2m)
  asked_on = tab.texts(css("h1"))
  wait(1h)
  expect tab.texts(css("h1")) == asked_on and tab.count(css(".choice")) == 2
}

test "a wrong pick is marked, and can't be taken back" {
  var pupil = begin()
  tab = pupil.tab
  pupil.answer((_, _) => false)
  tab.fire_event(css(".choice.original"), "click")
  expect tab.texts(css(".choice.picked .label")) == ["Its cousin"]
  expect tab.name_of(css(".original .picture")) == pupil.notes[0].original
  expect tab.name_of(css(".pips")) == "1 of 24 questions answered"
  expect tab.count(css(".pips .wrong")) == 1 and tab.count(css(".pips .right")) == 0
}

test "the teacher's feedback gives the gap that the pupil counted" {
  var pupil = begin()
  for number in 0..8 {
    pupil.answer((gap, _) => gap < 6)
    note = pupil.notes[number]
    verdict = if note.is_right { "Right" } else { "Missed" }
    between = if note.gap == 0 { "nothing" } else { "{note.gap} slide" }
    expect pupil.tab.has_text(css(".speech"), "{verdict}, with {between}")
    expect pupil.tab.has_text(css(".speech"), "The clue was its {note.feature}")
    wait(2s)
  }
}
