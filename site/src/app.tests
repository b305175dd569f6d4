// The page as a whole.
import test_tabs { css, open_tab, wait }
import ./testing/pupil { begin_lesson }
import ./testing/stored { tab_with_two_cards }

with test_tabs

test "every pair in a lesson is an untested specimen and a cousin that was never shown" {
  set_time_limit(120s)
  var pupil = begin_lesson(open_tab("/"))
  pupil.sit(24, (_, _) => true)
  expect pupil.tab.count(css(".stage")) == 0
  for round in pupil.notes.chunks(4) {
    gaps = round.map(note => note.gap).sorted()
    expect gaps[0] <= 1 < gaps[1] <= 5 < gaps[2] <= 13 < gaps[3] <= 29
  }
}

test "two new players get different specimens, and their questions at different times" {
  set_time_limit(120s)
  lessons = ["first", "second"].map(browser => {
    var pupil = begin_lesson(open_tab("/", browser: browser))
    pupil.sit(6, (_, _) => true)
    pupil.tab.close()
    (pupil.slides[0], pupil.notes.map(note => note.slide))
  })

  expect lessons[0].0 != lessons[1].0 and lessons[0].1 != lessons[1].1
}

test "on a small phone every screen fits, and opens at its top" {
  tab = tab_with_two_cards()
  tab.resize(320, 568)
  expect not tab.overflows_horizontally(css("html"))
  tab.click(css("strong", text: "3 of 12"))
  expect not tab.overflows_horizontally(css("html"))
  expect tab.bounding_box("Take another lesson").y >= 0
  tab.click("Take another lesson")
  wait(1m)
  expect not tab.overflows_horizontally(css("html"))
  choices = tab.bounding_boxes(css(".choice"))
  expect choices.size == 2 and choices.all(box => box.y >= 0 and box.y + box.height <= 568)
}

test "pressing things at random breaks nothing" {
  set_time_limit(120s)
  tab_with_two_cards().run_random_steps(60)
}
