// The sentences of a report card, and of the gradebook.
import ../rules/card { Card }
import ../rules/findings {
  Reading, clearly_first, curve, fades_in, first_to_fade, has_clearly_faded, third_of,
}
import ../rules/pool { halves_of, pooled }
import ../rules/question { Band }
import ../rules/sitting { Answer }
import ../rules/specimen { Feature }
import ../rules/tally { Tally, tally }

pub fn out_of(score: Tally) -> Text { "{score.right} of {score.asked}" }

pub fn range_of(band: Band) -> Text { "{band.shortest}–{band.longest}" }

// Guessing scores 50%.
pub table comment(percent: Int) -> Str {
  100     => "Flawless. I shall have to invent harder beetles."
  85..=99 => "A collector's eye. Very little gets past you."
  70..=84 => "Sound work, though a few cousins slipped by."
  58..=69 => "Something stuck. The cousins are rather alike, I admit."
  else    => "A coin might have done as well. Try naming what you see."
}

fn ends_of_curve(answers: [Answer]) -> (Reading, Reading)? {
  points = curve(answers)
  (try points.first(), try points.last())
}

pub fn curve_summary(answers: [Answer]) -> Text {
  (first, last) = ends_of_curve(answers) else return ""
  comparison(
    first.score,
    "with {range_of(first.band)} slides in between",
    last.score,
    "with {range_of(last.band)}",
  )
}

// The cards are newest first.
pub fn trend_summary(cards: [Card]) -> Text {
  halves = halves_of(cards) else return "Take four lessons to see a trend."
  comparison(
    tally(pooled(halves.earlier)),
    "in your earlier {halves.earlier.size} lessons",
    tally(pooled(halves.later)),
    "in your later {halves.later.size}",
  )
}

fn has_fallen(first: Tally, last: Tally) -> Bool {
  last.percent() != first.percent() and last.is_likely_below(first)
}

fn comparison(first: Tally, first_when: Str, last: Tally, last_when: Str) -> Text {
  opening = "Your accuracy was {first.percent()}% {first_when}, and"
  ending = "{last.percent()}% {last_when}."
  if has_fallen(first, last) { return "{opening} fell to {ending}" }
  if last.percent() == first.percent() { return "{opening} was also {ending}" }
  if first.is_likely_below(last) { return "{opening} rose to {ending}" }
  "{opening} {ending} Chance could explain the difference."
}

pub fn fading_summary(answers: [Answer]) -> Text {
  first = first_to_fade(answers) else return all_held(answers)
  clear = clearly_first(answers)
  if not clear.is_empty() { return "{listed(clear)} {what_happened(clear, first.band)}." }
  "Too early to tell. {listed(first.features)} may have {what_happened(first.features, first.band)}."
}

// The curve can fall a long way before any feature is under 75%.
fn all_held(answers: [Answer]) -> Text {
  if ends_of_curve(answers) is some((first, last)) and has_fallen(first.score, last.score) {
    return "Your accuracy fell, but outline, color and markings each still scored 75% or more at gaps of {range_of(last.band)}."
  }

  "Nothing faded. Outline, color and markings all held."
}

fn what_happened(features: [Feature], band: Band) -> Text {
  when = "at gaps of {range_of(band)}"
  if band == :fresh { return "started out weak, even {when}" }

  how = if features.size == Feature.all.size { "together" } else { "first" }
  "faded {how}, {when}"
}

pub fn fate_of(answers: [Answer], feature: Feature) -> Text {
  band = fades_in(answers, feature) else return "Held to the end"
  if has_clearly_faded(answers, feature) {
    if band == :fresh { "Weak from the start" } else { "Faded at {range_of(band)}" }
  } else {
    if band == :fresh { "May be weak from the start" } else { "May have faded at {range_of(band)}" }
  }
}

pub table title_of(feature: Feature) -> Str {
  :outline  => "Outline"
  :color    => "Color"
  :markings => "Markings"
}

fn listed(features: [Feature]) -> Text {
  match features {
    [only] => title_of(only)
    [one, other] => "{title_of(one)} and {other.name}"
    else => "Outline, color and markings"
  }
}

// A difference is only mentioned when the two scores' likely ranges don't overlap.
pub fn stamina_summary(answers: [Answer]) -> Str {
  (first, last) = (tally(third_of(answers, :first)), tally(third_of(answers, :last)))
  if last.is_likely_below(first) {
    return "It looks like it. You did better at the start than at the end."
  }

  if first.is_likely_below(last) {
    return "Quite the opposite. You did better at the end than at the start."
  }

  "There's no clear sign of it. Chance could explain any difference between your start and your end."
}
