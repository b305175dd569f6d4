// What a list of answers says about a player's memory.
import ./question { Band, Gap }
import ./sitting { Answer }
import ./specimen { Feature }
import ./tally { Tally, tally }

// One point on a curve of forgetting.
pub data Reading { key band: Band, score: Tally, mean_gap: F64 }

fn reading(answers: [Answer], band: Band) -> Reading {
  spec within = answers.filter(answer => band.shortest <= answer.question.gap <= band.longest)
  claim result.band == band and result.score.asked == within.size
  claim result.score.right == within.count(answer => answer.picked == answer.question.side)

  in_band = answers.filter(answer => answer.question.band() == band)
  mean_gap = in_band.sum(answer => F64(answer.question.gap)) / F64(max(in_band.size, 1))
  Reading { band, score: tally(in_band), mean_gap }
}

// A band in which nothing was asked has no point.
pub fn curve(answers: [Answer]) -> List<Reading> {
  Band.all.map(band => reading(answers, band)).filter(point => point.score.asked > 0)
}

pub fn about(answers: [Answer], feature: Feature) -> List<Answer> {
  answers.filter(answer => answer.question.feature == feature)
}

// Three in four is halfway between knowing and guessing.
fn is_weak(score: Tally) -> Bool { 4 * score.right < 3 * score.asked }

fn between(answers: [Answer], first: Band, last: Band) -> List<Answer> {
  answers.filter(answer => first.shortest <= answer.question.gap <= last.longest)
}

// The first band whose score is weak, and stays weak as each longer band is added to it. So a slip
// that the next bands make up for doesn't count as forgetting.
pub fn fades_in(answers: [Answer], feature: Feature) -> Band? {
  // A feature that was never missed is never said to have faded.
  claim if result is not none {
    any answer in answers { answer.question.feature == feature and not answer.is_right() }
  }

  own = about(answers, feature)
  for band in Band.all {
    onward = Band.all.filter(last => last.shortest >= band.shortest)
    if onward.all(last => is_weak(tally(between(own, band, last)))) { return band }
  }

  none
}

// There are several features if they faded in the same band.
pub data Fading { band: Band, features: List<Feature> }

pub fn first_to_fade(answers: [Answer]) -> Fading? {
  claim (result is none) == (every feature: Feature { fades_in(answers, feature) is none })
  claim if result is some(first) {
    every feature: Feature {
      first.features.has(feature) == (fades_in(answers, feature) == first.band)
        and (if fades_in(answers, feature) is some(band) { band.shortest >= first.band.shortest })
    }
  }

  claim if result is some(first) { not first.features.is_empty() }

  for band in Band.all {
    features = Feature.all.filter(feature => fades_in(answers, feature) == band)
    if not features.is_empty() { return Fading { band, features } }
  }

  none
}

pub type Third = first | middle | last

// A third of a lesson is made of whole rounds, so the three have the same mix of gaps.
pub fn third_of(answers: [Answer], third: Third) -> List<Answer> {
  answers[answers.size * Int(third) / 3..answers.size * (Int(third) + 1) / 3].list()
}

// The score at each exact gap that was asked about, from the shortest to the longest.
pub fn by_exact_gap(answers: [Answer]) -> List<(Gap, Tally)> {
  groups = answers.group_by(answer => answer.question.gap)
  groups.map((gap, group) => (gap, tally(group))).sorted_by(((gap, _)) => gap)
}
