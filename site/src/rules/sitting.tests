import ./samples { sample }

fn tiny_sitting() -> Sitting {
  var lesson = Lesson()
  lesson.study(sample(:coil))
  lesson.study(sample(:stag))
  lesson.ask(0, :color, :left)
  lesson.ask(2, :outline, :right)
  Sitting(lesson)
}

test "picks outside a question, second picks and skips all do nothing" {
  var sitting = tiny_sitting()
  sitting.pick(:left)
  for _ in 0..5 { sitting.advance(Recent {}) }
  expect sitting.position == 2 and sitting.answers.is_empty()

  sitting.pick(:right)
  sitting.pick(:left)
  sitting.advance(Recent {})
  sitting.pick(:right)
  sitting.advance(Recent {})
  expect sitting.is_on_last_slide()
  expect sitting.answers.map(answer => (answer.question.gap, answer.is_right()))
    == [(0, false), (2, true)]
}
