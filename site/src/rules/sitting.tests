import ./samples { all_but, families_of, sample }
import ./scheduler { weave }

fn tiny_sitting() -> Sitting {
  var lesson = Lesson()
  lesson.study(sample(:coil))
  lesson.study(sample(:stag))
  lesson.ask(0, :color, :left)
  lesson.ask(2, :outline, :right)
  Sitting(lesson)
}

test "picks outside a question, second picks and skips all do nothing" {
  var sitting = tiny_sitting()
  sitting.pick(:left)
  for _ in 0..5 { expect sitting.advance(Recent {}, Seen(), 0) }
  expect sitting.position == 2 and sitting.answers.is_empty()

  sitting.pick(:right)
  sitting.pick(:left)
  expect sitting.advance(Recent {}, Seen(), 0)
  sitting.pick(:right)
  expect sitting.advance(Recent {}, Seen(), 0)
  expect sitting.is_on_last_slide()
  expect sitting.answers.map(answer => (answer.question.gap, answer.is_right()))
    == [(0, false), (2, true)]
}

test "a long lesson finds enough specimens, even if the whole list changes after it begins" {
  for seed in 0..20 {
    var sitting = Sitting(weave(:long, seed, Recent { families: families_of(:shell) }))
    since = Recent { families: families_of(:beetle) }
    while not sitting.is_on_last_slide() {
      sitting.pick(:left)
      expect sitting.advance(since, Seen(), seed)
      expect sitting.slide() is :quiz(_) or sitting.slide().subject().family.form.kind == :seedpod
    }

    expect sitting.answers.size == 35
  }
}

test "a specimen is swapped if it or its cousin has been seen since, but not for its other kin" {
  stag = sample(:stag)
  (met, is_swapped) =
    each((stag, true), (stag.cousin(:color), true), (stag.cousin(:outline), false))
  var sitting = tiny_sitting(), seen = Seen()
  seen.add(met)
  expect sitting.advance(Recent {}, seen, 0)
  expect (sitting.slide().subject() != stag) == is_swapped
}

test "a lesson takes the last specimen that's left, and waits if there's none" {
  var sitting = tiny_sitting()
  expect not sitting.advance(Recent {}, all_but([]), 0)
  expect sitting == tiny_sitting()
  expect sitting.advance(Recent {}, all_but([sample(:bean).family]), 0)
  expect sitting.slide().subject().family == sample(:bean).family
}
