import ./samples { sample }

test "a gap counts the questions in between, as well as the specimens" {
  var lesson = Lesson()
  lesson.study(sample(:coil))
  lesson.study(sample(:stag))
  lesson.ask(0, :color, :left)
  lesson.ask(2, :color, :left)
  expect lesson.slides.map(slide => slide.subject().family.form) == [:coil, :stag, :stag, :coil]
  expect Band.all.map(band => lesson.asked_in(band)) == [1, 1, 0, 0]
}

test "only a studied specimen that hasn't been tested can be asked about" {
  var lesson = Lesson()
  expect not lesson.can_ask(0)
  lesson.study(sample(:coil))
  lesson.study(sample(:stag))
  lesson.ask(0, :color, :left)
  expect not lesson.can_ask(0)  // That slide is the question.
  expect not lesson.can_ask(1)  // The stag beetle has been tested.
  expect lesson.can_ask(2)
  expect not lesson.can_ask(3)  // That's before the lesson began.
}
