// What a list of answers says about a player's memory.
import ./question { Band, Gap }
import ./sitting { Answer, count_in, is_always_even }
import ./specimen { Feature }
import ./tally { Tally, tally }

// One point on a curve of forgetting.
pub data Reading { key band: Band, score: Tally, mean_gap: F64 }

// Whether this is the score of just the answers whose gaps are from `shortest` to `longest`.
spec fn is_score_of(score: Tally, answers: [Answer], shortest: Gap, longest: Gap) -> Bool {
  within = answers.filter(answer => shortest <= answer.question.gap <= longest)
  score.asked == within.size
    and score.right == within.count(answer => answer.picked == answer.question.side)
}

fn reading(answers: [Answer], band: Band) -> Reading {
  claim result.band == band and is_score_of(result.score, answers, band.shortest, band.longest)

  in_band = answers.filter(answer => answer.question.band() == band)
  mean_gap = in_band.sum(answer => F64(answer.question.gap)) / F64(max(in_band.size, 1))
  Reading { band, score: tally(in_band), mean_gap }
}

// A band in which nothing was asked has no point.
pub fn curve(answers: [Answer]) -> List<Reading> {
  claim every point in result {
    point.score.asked > 0
      and is_score_of(point.score, answers, point.band.shortest, point.band.longest)
  }

  // The points run from short gaps to long ones, and no answer is left out.
  claim every at in 1..result.size { result[at - 1].band.longest < result[at].band.shortest }
  claim every answer in answers {
    any point in result {
      point.band.shortest <= answer.question.gap <= point.band.longest
    }
  }

  Band.all.map(band => reading(answers, band)).filter(point => point.score.asked > 0)
}

pub fn about(answers: [Answer], feature: Feature) -> List<Answer> {
  answers.filter(answer => answer.question.feature == feature)
}

// How far a feature's score is above 75%, on the gaps from one band to another. The unit is a
// hundredth of a question, so the margins of neighboring bands add up.
spec fn margin(answers: [Answer], feature: Feature, first: Band, last: Band) -> Int {
  asked = answers.filter(answer => {
    answer.question.feature == feature and first.shortest <= answer.question.gap <= last.longest
  })

  100 * asked.count(answer => answer.picked == answer.question.side) - 75 * asked.size
}

// Three in four is halfway between knowing and guessing.
fn is_weak(answers: [Answer], feature: Feature, first: Band, last: Band) -> Bool {
  claim result == (margin(answers, feature, first, last) < 0)
  claim if result {
    any answer in answers { answer.question.feature == feature and not answer.is_right() }
  }

  score = tally(between(about(answers, feature), first, last))
  4 * score.right < 3 * score.asked
}

fn between(answers: [Answer], first: Band, last: Band) -> List<Answer> {
  answers.filter(answer => first.shortest <= answer.question.gap <= last.longest)
}

spec fn stays_weak_from(answers: [Answer], feature: Feature, first: Band) -> Bool {
  every last: Band {
    if last.shortest >= first.shortest { margin(answers, feature, first, last) < 0 }
  }
}

// The first band whose score is weak, and stays weak as each longer band is added to it. So a slip
// that the next bands make up for doesn't count as forgetting.
pub fn fades_in(answers: [Answer], feature: Feature) -> Band? {
  claim if result is some(faded) { stays_weak_from(answers, feature, faded) }
  claim every band: Band {
    if stays_weak_from(answers, feature, band) {
      result is some(faded) and faded.shortest <= band.shortest
    }
  }

  // A feature that was never missed is never said to have faded.
  claim if result is not none {
    any answer in answers { answer.question.feature == feature and not answer.is_right() }
  }

  for band in Band.all {
    onward = Band.all.filter(last => last.shortest >= band.shortest)
    if onward.all(last => is_weak(answers, feature, band, last)) { return band }
  }

  none
}

// A feature that scored under 75% in all, or at the longest gaps, is never said to have held.
pub proof fn a_poor_score_never_holds(answers: [Answer], feature: Feature) {
  claim if margin(answers, feature, :fresh, :distant) < 0
      or margin(answers, feature, :distant, :distant) < 0 {
    fades_in(answers, feature) is not none
  }

  // The margin stays negative from the band just after the one where its running total peaks.
  margins_add_up(answers, feature, :fresh, :fresh, :recent, :recent)
  margins_add_up(answers, feature, :fresh, :recent, :older, :older)
  margins_add_up(answers, feature, :fresh, :older, :distant, :distant)
  margins_add_up(answers, feature, :recent, :recent, :older, :older)
  margins_add_up(answers, feature, :recent, :older, :distant, :distant)
  margins_add_up(answers, feature, :older, :older, :distant, :distant)
}

proof fn margins_add_up(
  answers: [Answer],
  feature: Feature,
  first: Band,
  middle: Band,
  next: Band,
  last: Band,
) {
  require first.shortest <= middle.shortest
    and middle.longest + 1 == next.shortest
    and next.shortest <= last.shortest
  claim margin(answers, feature, first, last)
    == margin(answers, feature, first, middle) + margin(answers, feature, next, last)
}

// A fade is clear if the feature is clearly weak in that band and all the longer ones together.
pub fn has_clearly_faded(answers: [Answer], feature: Feature) -> Bool {
  claim if result { fades_in(answers, feature) is not none }
  spec own = answers.filter(answer => answer.question.feature == feature)
  claim every score: Tally {
    if fades_in(answers, feature) is some(band) and is_score_of(score, own, band.shortest, 29) {
      result == score.is_clearly_weak()
    }
  }

  band = fades_in(answers, feature) else return false
  tally(between(about(answers, feature), band, :distant)).is_clearly_weak()
}

// There are several features if they faded in the same band.
pub data Fading { band: Band, features: List<Feature> }

pub fn first_to_fade(answers: [Answer]) -> Fading? {
  claim (result is none) == (every feature: Feature { fades_in(answers, feature) is none })
  claim if result is some(first) {
    every feature: Feature {
      first.features.has(feature) == (fades_in(answers, feature) == first.band)
        and (if fades_in(answers, feature) is some(band) { band.shortest >= first.band.shortest })
    }
  }

  claim if result is some(first) { not first.features.is_empty() }

  for band in Band.all {
    features = Feature.all.filter(feature => fades_in(answers, feature) == band)
    if not features.is_empty() { return Fading { band, features } }
  }

  none
}

// The features that the card says outright were the first to fade, and highlights.
pub fn clearly_first(answers: [Answer]) -> List<Feature> {
  claim every feature: Feature {
    result.has(feature)
      == (first_to_fade(answers) is some(first)
        and first.features.has(feature)
        and has_clearly_faded(answers, feature))
  }

  first = first_to_fade(answers) else return []
  first.features.filter(feature => has_clearly_faded(answers, feature))
}

pub type Third = first | middle | last

// A third of a lesson is made of whole rounds, so the three have the same mix of gaps.
pub fn third_of(answers: [Answer], third: Third) -> List<Answer> {
  answers[answers.size * Int(third) / 3..answers.size * (Int(third) + 1) / 3].list()
}

// So a drop from the first third to the last can't come from longer gaps.
pub proof fn thirds_are_alike(answers: [Answer], third: Third, band: Band) {
  require is_always_even(answers) and answers.size % 12 == 0
  claim 12 * count_in(third_of(answers, third), band) == answers.size

  // The bands are level where the third begins,
  whole_rounds_are_level(answers, answers.size * Int(third) / 3, band)

  // and again where it ends.
  whole_rounds_are_level(answers, answers.size * (Int(third) + 1) / 3, band)
}

pub proof fn whole_rounds_are_level(answers: [Answer], end: Int, band: Band) {
  require is_always_even(answers) and 0 <= end <= answers.size and end % 4 == 0
  claim 4 * count_in(answers[..end], band) == end

  prove count_in(answers[..end], :fresh)
      + count_in(answers[..end], :recent)
      + count_in(answers[..end], :older)
      + count_in(answers[..end], :distant)
    == end
}

// The score at each exact gap that was asked about, from the shortest to the longest.
pub fn by_exact_gap(answers: [Answer]) -> List<(Gap, Tally)> {
  claim every (gap, score) in result {
    score == tally(answers.filter(answer => answer.question.gap == gap))
  }

  claim every answer in answers {
    any ring in result { ring.0 == answer.question.gap }
  }

  groups = answers.group_by(answer => answer.question.gap)
  groups.map((gap, group) => (gap, tally(group))).sorted_by(((gap, _)) => gap)
}
