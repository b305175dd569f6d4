// The sentences of a report card.
import ../rules/findings { curve, fades_in, first_to_fade, third_of }
import ../rules/question { Band }
import ../rules/sitting { Answer }
import ../rules/specimen { Feature }
import ../rules/tally { Tally, tally }

pub fn out_of(score: Tally) -> Text { "{score.right} of {score.asked}" }

pub fn range_of(band: Band) -> Text { "{band.shortest}–{band.longest}" }

// Guessing scores 50%.
pub table comment(percent: Int) -> Str {
  100     => "Flawless. I shall have to invent harder beetles."
  85..=99 => "A collector's eye. Very little gets past you."
  70..=84 => "Sound work, though a few cousins slipped by."
  58..=69 => "Something stuck. The cousins are rather alike, I admit."
  else    => "A coin might have done as well. Try naming what you see."
}

pub fn curve_summary(answers: [Answer]) -> Text {
  points = curve(answers)
  first = points.first() else return ""
  last = points[points.size - 1]
  (near, far) = (first.score.percent(), last.score.percent())
  trend = if far < near { "fell to" } else if far > near { "rose to" } else { "was also" }
  "Your accuracy was {near}% with {range_of(first.band)} slides in between, and {trend} {far}% with {range_of(last.band)}."
}

pub fn fading_summary(answers: [Answer]) -> Text {
  first = first_to_fade(answers) else return "Nothing faded. Outline, color and markings all held."
  when = "at gaps of {range_of(first.band)}"
  if first.band == :fresh {
    return "{listed(first.features)} started out weak, even {when}."
  }

  how = if first.features.size == Feature.all.size { "together" } else { "first" }
  "{listed(first.features)} faded {how}, {when}."
}

pub fn fate_of(answers: [Answer], feature: Feature) -> Text {
  band = fades_in(answers, feature) else return "Held to the end"
  if band == :fresh { "Weak from the start" } else { "Faded at {range_of(band)}" }
}

pub table title_of(feature: Feature) -> Str {
  :outline  => "Outline"
  :color    => "Color"
  :markings => "Markings"
}

fn listed(features: [Feature]) -> Text {
  match features {
    [only] => title_of(only)
    [one, other] => "{title_of(one)} and {other.name}"
    else => "Outline, color and markings"
  }
}

// A difference is only mentioned when the two scores' likely ranges don't overlap.
pub fn stamina_summary(answers: [Answer]) -> Str {
  (first_low, first_high) = tally(third_of(answers, :first)).likely_range()
  (last_low, last_high) = tally(third_of(answers, :last)).likely_range()
  if last_high < first_low {
    return "It looks like it. You did better at the start than at the end."
  }

  if last_low > first_high {
    return "Quite the opposite. You did better at the end than at the start."
  }

  "There's no clear sign of it. Chance could explain any difference between your start and your end."
}
