import ./cabinet { whole_course }
import ./question { Question }

// Each question of a lesson, with the position of its slide.
fn questions(lesson: Lesson) -> List<(Int, Question)> {
  var found = List<(Int, Question)>()
  for at, slide in lesson.slides {
    if slide is :quiz(question) { found.push((at, question)) }
  }

  found
}

// A regular's lessons follow one another, so all but the first few have 180 families to avoid. A
// collector's do too, and they have the specimens that were seen before swapped for others.
type Player = newcomer | regular | collector

fn many_lessons(count: Int, length: Length, player: Player) -> List<Lesson> {
  var lessons = List<Lesson>(), recent = Recent {}
  if player == :collector {
    while lessons.size < count { lessons += whole_course(length, lessons.size) }
    return lessons.first_items(count).list()
  }

  for seed in 0..count {
    lesson = weave(length, seed, recent)
    for slide in lesson.slides {
      if player == :regular and slide is :study(specimen) { recent.add(specimen.family) }
    }

    lessons.push(lesson)
  }

  lessons
}

// Each length gets 4,800 questions or a few more.
fn sample_of(length: Length, player: Player) -> List<List<(Int, Question)>> {
  many_lessons(Int(4800).ceil_div(length.question_count()), length, player).map(questions)
}

test "every feature is asked equally often in every band" (length: Length, seed: u32) {
  asked = questions(weave(length, seed, Recent {}))
  expect asked.size == length.question_count()
  for band in Band.all {
    for feature in Feature.all {
      count =
        asked.count(((_, question)) => question.band() == band and question.feature == feature)
      expect count == length.rounds / 3
    }
  }
}

test "a lesson ends on a question, and neither opens nor closes with a distant one" (seed: u32) {
  lesson = weave(:short, seed, Recent {})
  asked = questions(lesson)
  expect asked[11].0 == lesson.slides.size - 1
  expect asked[0].1.gap < 14 and asked[11].1.gap < 14
}

test "on average, the bands are asked within one slide of each other" {
  set_time_limit(120s)
  means = mean_slides(sample_of(each(Length.all), each(Player.all)).flat_map(lesson => lesson))
  for mean in means { expect means.all(other => other.is_near(mean, 1.0)) }
}

// Such a card lacks the last round, which makes up for the first distant question being late.
test "on a card that's finished early, they're within three slides for 12 answers, and 1.5 for 24" {
  set_time_limit(120s)
  (length, size, spread) =
    each((Length.standard, 12, 3.0), (Length.long, 12, 3.0), (Length.long, 24, 1.5))
  lessons = sample_of(length, each(Player.all))
  means = mean_slides(lessons.flat_map(asked => asked[..size].list()))
  for mean in means { expect means.all(other => other.is_near(mean, spread)) }
}

// The slide on which each band is asked, on average.
fn mean_slides(asked: [(Int, Question)]) -> List<F64> {
  Band.all.map(band => {
    in_band = asked.filter(((_, question)) => question.band() == band)
    F64(in_band.sum(((at, _)) => at)) / F64(in_band.size)
  })
}

fn share<T>(items: [T], is_counted: fn(T) -> Bool) -> F64 {
  F64(items.count(is_counted)) / F64(items.size)
}

// The number of specimens between a question and the one before it.
fn lull_before(asked: [(Int, Question)], number: Int) -> Int {
  asked[number].0 - (if number == 0 { 0 } else { asked[number - 1].0 + 1 })
}

test "the time of a question can't be guessed" {
  set_time_limit(120s)
  length = each(Length.all)
  lessons = sample_of(length, each(Player.all))

  // The first round has to wait for its distant question, so it's left out.
  lulls =
    lessons.flat_map(asked => List.filled_by(asked.size - 4, at => lull_before(asked, at + 4)))
  for waited in 0..6 {
    expect 0.3 < share(lulls.filter(lull => lull >= waited), lull => lull == waited) < 0.5
  }

  // Counting slides or questions is no help either, even in the first round.
  for slide in 0..150 {
    expect share(lessons, asked => asked.any(((at, _)) => at == slide)) < 0.6
  }

  for number in 0..length.question_count() {
    for lull in 0..15 {
      expect share(lessons, asked => lull_before(asked, number) == lull) < 0.6
    }
  }
}

// What a player could go by without remembering the specimen.
type Clue = number | slide | lull | band | feature | last_sides | left_varieties

fn value_of(clue: Clue, asked: [(Int, Question)], number: Int) -> Text {
  (at, question) = asked[number]
  left = question.shown_on(:left)
  match clue {
    :number => "{number}"
    :slide => "{at % 12}"
    :lull => "{lull_before(asked, number)}"
    :band => question.band().name
    :feature => question.feature.name
    :last_sides => asked[..number].last_items(3).map(((_, last)) => last.side.name).join(" ")
    :left_varieties =>
      "{question.feature.name} {left.outline.name} {left.color.name} {left.markings.name}"
  }
}

test "the side of an answer can't be guessed, from any clue but the specimen" {
  set_time_limit(120s)
  lessons = sample_of(each(Length.all), each(Player.all))
  sides = lessons.flat_map(asked => asked.map(((_, question)) => question.side))
  expect share(sides, side => side == :left).is_near(0.5, 0.02)

  for clue in Clue.all {
    var leads = Map<Text, Int>()
    for asked in lessons {
      for number, (_, question) in asked {
        edit lead = leads.get_or_insert(value_of(clue, asked, number), 0)
        lead += if question.side == :left { 1 } else { -1 }
      }
    }

    // Even with hindsight, picking the likelier side for each value of the clue scores under 55%.
    expect leads.values().sum(lead => lead.abs()) < sides.size / 10
  }
}

test "but for a lesson's first and last rounds, a band is as likely at any place in a round" {
  set_time_limit(120s)
  lessons = sample_of(each(Length.all), each(Player.all))
  rounds = lessons.flat_map(asked => asked[4..asked.size - 4].chunks(4).map(round => round.list()))
  for band in Band.all {
    for place in 0..4 {
      expect 0.17 < share(rounds, round => round[place].1.band() == band) < 0.33
    }
  }
}

test "specimens of one form hardly ever share a hue or a pattern" {
  var lookalikes = 0
  for lesson in many_lessons(200, :standard, :newcomer) {
    shown = lesson.slides.filter(slide => slide is :study(_)).map(slide => slide.subject().family)
    lookalikes += shown.size - Set.of(shown.map(family => (family.form, family.hue))).size
    lookalikes += shown.size - Set.of(shown.map(family => (family.form, family.pattern))).size
  }

  expect lookalikes < 10
}
