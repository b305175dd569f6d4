// A count of right answers, and how far it can be trusted.
import ./sitting { Answer }

pub data Tally { right: Size, asked: Size } where right <= asked

pub fn tally(answers: [Answer]) -> Tally {
  claim result.asked == answers.size
  claim result.right == answers.count(answer => answer.picked == answer.question.side)

  Tally { right: answers.count(answer => answer.is_right()), asked: answers.size }
}

// This is from 0 to 1, and is 0 if nothing was asked.
pub fn Tally.accuracy(self) -> F64 { F64(@right) / F64(max(@asked, 1)) }

pub fn Tally.percent(self) -> Int {
  // Only a perfect score is 100%, and any other is out by less than one point.
  claim (result == 100) == (@asked > 0 and @right == @asked)
  claim if @asked > 0 { (result - 1) * @asked < 100 * @right < (result + 1) * @asked }

  if @asked == 0 { return 0 }

  nearest = (100 * Int(@right) + @asked / 2) / @asked
  if @right < @asked { min(nearest, 99) } else { nearest }
}

// Wilson's 80% interval for the accuracy, which stays sensible for a handful of answers.
pub fn Tally.likely_range(self) -> (F64, F64) {
  z = 1.2816
  total = F64(@asked) + z * z
  center = (F64(@right) + z * z / 2.0) / total
  margin = z * (F64(@right) * (1.0 - @accuracy()) + z * z / 4.0).sqrt() / total
  (center - margin, center + margin)
}

// Whether the two scores' likely ranges are apart, with this one's the lower.
pub fn Tally.is_likely_below(self, other: Tally) -> Bool {
  @likely_range().1 < other.likely_range().0
}

// Whether Wilson's 95% interval lies wholly under 75%. That's so when the score is more than 1.96
// standard deviations below that of a player who knows three in four, whose variance is 3/16 for
// each answer. Comparing the squares keeps this in whole numbers.
pub fn Tally.is_clearly_weak(self) -> Bool {
  // One slip is never enough, and nor is a score of 75%. Missing all of two or more always is.
  claim if result { @asked - @right >= 2 and 4 * @right < 3 * @asked }
  claim if @right == 0 and @asked >= 2 { result }

  quarters_short = 3 * Int(@asked) - 4 * Int(@right)
  quarters_short > 0 and (100 * quarters_short).pow(2) > 196 * 196 * 3 * Int(@asked)
}
