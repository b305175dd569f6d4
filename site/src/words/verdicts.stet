// The sentences of a report card.
import ../rules/findings { curve }
import ../rules/question { Band }
import ../rules/sitting { Answer }
import ../rules/tally { Tally }

pub fn out_of(score: Tally) -> Text { "{score.right} of {score.asked}" }

pub fn range_of(band: Band) -> Text { "{band.shortest}–{band.longest}" }

// Guessing scores 50%.
pub table comment(percent: Int) -> Str {
  100     => "Flawless. I shall have to invent harder beetles."
  85..=99 => "A collector's eye. Very little gets past you."
  70..=84 => "Sound work, though a few cousins slipped by."
  58..=69 => "Something stuck. The cousins are rather alike, I admit."
  else    => "A coin might have done as well. Try naming what you see."
}

pub fn curve_summary(answers: [Answer]) -> Text {
  points = curve(answers)
  first = points.first() else return ""
  last = points[points.size - 1]
  (near, far) = (first.score.percent(), last.score.percent())
  trend = if far < near { "fell to" } else if far > near { "rose to" } else { "was also" }
  "Your accuracy was {near}% with {range_of(first.band)} slides in between, and {trend} {far}% with {range_of(last.band)}."
}
