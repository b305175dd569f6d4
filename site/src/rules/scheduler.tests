import ./question { Question }

// Each question of a lesson, with the position of its slide.
fn questions(lesson: Lesson) -> List<(Int, Question)> {
  var found = List<(Int, Question)>()
  for at, slide in lesson.slides {
    if slide is :quiz(question) { found.push((at, question)) }
  }

  found
}

fn many_lessons() -> List<Lesson> {
  List.filled_by(200, seed => weave(:standard, seed, Recent {}))
}

test "every feature is asked equally often in every band" (length: Length, seed: u32) {
  asked = questions(weave(length, seed, Recent {}))
  expect asked.size == length.question_count()
  for band in Band.all {
    for feature in Feature.all {
      count =
        asked.count(((_, question)) => question.band() == band and question.feature == feature)
      expect count == length.rounds / 3
    }
  }
}

test "a lesson ends on a question, and neither opens nor closes with a distant one" (seed: u32) {
  lesson = weave(:short, seed, Recent {})
  asked = questions(lesson)
  expect asked[11].0 == lesson.slides.size - 1
  expect asked[0].1.gap < 14 and asked[11].1.gap < 14
}

test "on average, every band is asked at the same point of a lesson" {
  asked = many_lessons().flat_map(questions)
  means = Band.all.map(band => {
    in_band = asked.filter(((_, question)) => question.band() == band)
    F64(in_band.sum(((at, _)) => at)) / F64(in_band.size)
  })

  // A lesson has some 65 slides.
  expect means.all(mean => mean.is_near(means[0], 1.5))
}

test "neither the time of a question nor the side of its answer can be guessed" {
  var lulls = List<Int>(), on_the_left = 0
  for lesson in many_lessons() {
    asked = questions(lesson)
    on_the_left += asked.count(((_, question)) => question.side == :left)

    // The first round has to wait for its distant question, so it's left out.
    for at in 4..asked.size { lulls.push(asked[at].0 - asked[at - 1].0 - 1) }
  }

  expect 2300 < on_the_left < 2500
  for waited in 0..4 {
    chance = F64(lulls.count(lull => lull == waited)) / F64(lulls.count(lull => lull >= waited))
    expect 0.3 < chance < 0.5
  }
}

test "specimens of one form hardly ever share a hue or a pattern" {
  var lookalikes = 0
  for lesson in many_lessons() {
    shown = lesson.slides.filter(slide => slide is :study(_)).map(slide => slide.subject().family)
    lookalikes += shown.size - Set.of(shown.map(family => (family.form, family.hue))).size
    lookalikes += shown.size - Set.of(shown.map(family => (family.form, family.pattern))).size
  }

  expect lookalikes < 10
}
