// Weaves questions into a stream of specimens.
//
// The questions come in rounds of four, one from each band of gaps, in a shuffled order. Nothing
// marks where a round ends. Before each question the teacher shows a random number of specimens,
// and then as many more as it takes for an untested one to be the right distance back.
import random { Rng }
import ./cabinet { next_specimen, one_of }
import ./lesson { Lesson, counts_add_up, takes_features_in_turn }
import ./question { Band, Gap, Side, band_of }
import ./recent { Recent }
import ./specimen { Feature }

// Three rounds ask about every feature in every band, so the lengths are multiples of three.
pub table Length | rounds: Int | minutes: Int {
  short          | 3           | 2
  standard       | 6           | 4
  long           | 9           | 6
}

pub fn Length.question_count(self) -> Int { @rounds * Band.all.size }

// This is the same after every slide, so a long lull never makes a question any more likely.
const chance_of_another_specimen = 0.55

pub fn weave(length: Length, seed: Int, recent: Recent) -> Lesson {
  claim result.met_before == recent.families
  claim every band: Band { result.asked_in(band) == length.rounds }
  claim every band: Band {
    every feature: Feature { 3 * result.asked_about(band, feature) == length.rounds }
  }

  claim result.question_count() == length.question_count()

  // The last answer is what files the report card.
  claim result.ends_on_a_question()

  var rng = random.new(seed)
  var lesson = Lesson(met_before: recent.families)
  for round in 0..length.rounds {
    // The bands are level at the start of every round.
    invariant every band: Band { lesson.asked_in(band) == round }
    invariant round == 0 or lesson.ends_on_a_question()

    order = shuffled_bands(round == 0, round == length.rounds - 1, edit rng)
    add_round(edit lesson, order, edit rng)
  }

  // The features take turns at every point of a lesson, and that includes its end.
  prove every band: Band { takes_features_in_turn(lesson.slides, band) }
  proof counts_add_up(lesson)
  lesson
}

// A lesson that opened with a distant question would start with a long wait, so it never does. The
// first distant question still has to wait for 15 slides, which makes it some six slides later
// than the rest of its round. The last round makes up for that by opening with its distant one.
fn shuffled_bands(is_first: Bool, is_last: Bool, edit rng: Rng) -> List<Band> {
  claim every band: Band { result.count(other => other == band) == 1 }

  loop {
    var bands: List<Band> = [:fresh, :recent, :older, :distant]
    rng.shuffle(edit bands)
    if is_first and bands.first() == :distant { continue }
    if is_last and bands.first() != :distant { continue }
    return bands
  }
}

fn add_round(edit lesson: Lesson, order: [Band], edit rng: Rng) {
  proved require every band: Band { order.count(other => other == band) == 1 }
  proved require every band: Band { lesson.is_due(band) }
  claim every band: Band { lesson.asked_in(band) == (old lesson).asked_in(band) + 1 }
  claim lesson.ends_on_a_question()

  for at, next in order {
    invariant every band: Band {
      lesson.asked_in(band)
        == (old lesson).asked_in(band) + order[..at].count(other => other == band)
    }

    invariant at == 0 or lesson.ends_on_a_question()

    add_question(edit lesson, next, edit rng)
  }
}

fn add_question(edit lesson: Lesson, band: Band, edit rng: Rng) {
  proved require lesson.is_due(band)
  claim lesson.ends_on_a_question()
  claim every other: Band {
    lesson.asked_in(other) == (old lesson).asked_in(other) + (if other == band { 1 } else { 0 })
  }

  while rng.chance(chance_of_another_specimen) or open_gaps(lesson, band).is_empty() {
    invariant every other: Band { lesson.asked_in(other) == (old lesson).asked_in(other) }

    lesson.study(next_specimen(lesson, edit rng))
  }

  gap = one_of(open_gaps(lesson, band), edit rng)
  lesson.ask(gap, least_asked_feature(lesson, band, edit rng), one_of(Side.all, edit rng))
}

fn open_gaps(lesson: Lesson, band: Band) -> List<Gap> {
  claim every gap in result { lesson.can_ask(gap) and band_of(gap) == band }

  var gaps = List<Gap>()
  for gap in band.shortest..=band.longest {
    if lesson.can_ask(gap) { gaps.push(gap) }
  }

  gaps
}

// Each band gets the features in turn, so that a hard feature can't pass for forgetting either.
fn least_asked_feature(lesson: Lesson, band: Band, edit rng: Rng) -> Feature {
  claim lesson.has_turn(band, result)

  var features = Feature.all.list()
  rng.shuffle(edit features)
  features.sort_by(feature => lesson.asked_about(band, feature))
  features[0]
}
