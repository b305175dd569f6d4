import ./samples { families_of, sample }
import ./scheduler { weave }

fn tiny_sitting() -> Sitting {
  var lesson = Lesson()
  lesson.study(sample(:coil))
  lesson.study(sample(:stag))
  lesson.ask(0, :color, :left)
  lesson.ask(2, :outline, :right)
  Sitting(lesson)
}

test "picks outside a question, second picks and skips all do nothing" {
  var sitting = tiny_sitting()
  sitting.pick(:left)
  for _ in 0..5 { sitting.advance(Recent {}, 0) }
  expect sitting.position == 2 and sitting.answers.is_empty()

  sitting.pick(:right)
  sitting.pick(:left)
  sitting.advance(Recent {}, 0)
  sitting.pick(:right)
  sitting.advance(Recent {}, 0)
  expect sitting.is_on_last_slide()
  expect sitting.answers.map(answer => (answer.question.gap, answer.is_right()))
    == [(0, false), (2, true)]
}

test "a long lesson finds enough specimens, even if the whole list changes after it begins" {
  for seed in 0..20 {
    var sitting = Sitting(weave(:long, seed, Recent { families: families_of(:shell) }))
    since = Recent { families: families_of(:beetle) }
    while not sitting.is_on_last_slide() {
      sitting.pick(:left)
      sitting.advance(since, seed)
      expect sitting.slide() is :quiz(_) or sitting.slide().subject().family.form.kind == :seedpod
    }

    expect sitting.answers.size == 35
  }
}
