import ./question { Question }

// Each question of a lesson, with the position of its slide.
fn questions(lesson: Lesson) -> List<(Int, Question)> {
  var found = List<(Int, Question)>()
  for at, slide in lesson.slides {
    if slide is :quiz(question) { found.push((at, question)) }
  }

  found
}

// A regular's lessons follow one another, so all but the first few have 180 families to avoid.
type Player = newcomer | regular

fn many_lessons(count: Int, length: Length, player: Player) -> List<Lesson> {
  var lessons = List<Lesson>(), recent = Recent {}
  for seed in 0..count {
    lesson = weave(length, seed, recent)
    for slide in lesson.slides {
      if player == :regular and slide is :study(specimen) { recent.add(specimen.family) }
    }

    lessons.push(lesson)
  }

  lessons
}

// Each length gets 4,800 questions or a few more.
fn sample_of(length: Length, player: Player) -> List<List<(Int, Question)>> {
  many_lessons(Int(4800).ceil_div(length.question_count()), length, player).map(questions)
}

test "every feature is asked equally often in every band" (length: Length, seed: u32) {
  asked = questions(weave(length, seed, Recent {}))
  expect asked.size == length.question_count()
  for band in Band.all {
    for feature in Feature.all {
      count =
        asked.count(((_, question)) => question.band() == band and question.feature == feature)
      expect count == length.rounds / 3
    }
  }
}

test "a lesson ends on a question, and neither opens nor closes with a distant one" (seed: u32) {
  lesson = weave(:short, seed, Recent {})
  asked = questions(lesson)
  expect asked[11].0 == lesson.slides.size - 1
  expect asked[0].1.gap < 14 and asked[11].1.gap < 14
}

test "on average, the bands are asked within one slide of each other" {
  set_time_limit(120s)
  asked = sample_of(each(Length.all), each(Player.all)).flat_map(lesson => lesson)
  means = Band.all.map(band => {
    in_band = asked.filter(((_, question)) => question.band() == band)
    F64(in_band.sum(((at, _)) => at)) / F64(in_band.size)
  })

  for mean in means { expect means.all(other => other.is_near(mean, 1.0)) }
}

test "neither the time of a question nor the side of its answer can be guessed" {
  var lulls = List<Int>(), on_the_left = 0
  for lesson in many_lessons(200, :standard, :newcomer) {
    asked = questions(lesson)
    on_the_left += asked.count(((_, question)) => question.side == :left)

    // The first round has to wait for its distant question, so it's left out.
    for at in 4..asked.size { lulls.push(asked[at].0 - asked[at - 1].0 - 1) }
  }

  expect 2300 < on_the_left < 2500
  for waited in 0..4 {
    chance = F64(lulls.count(lull => lull == waited)) / F64(lulls.count(lull => lull >= waited))
    expect 0.3 < chance < 0.5
  }
}

test "specimens of one form hardly ever share a hue or a pattern" {
  var lookalikes = 0
  for lesson in many_lessons(200, :standard, :newcomer) {
    shown = lesson.slides.filter(slide => slide is :study(_)).map(slide => slide.subject().family)
    lookalikes += shown.size - Set.of(shown.map(family => (family.form, family.hue))).size
    lookalikes += shown.size - Set.of(shown.map(family => (family.form, family.pattern))).size
  }

  expect lookalikes < 10
}
