// Charts of accuracy. Places are percentages, so a chart stretches and its text doesn't.
import locale
import ../rules/card { Card }
import ../rules/findings { Reading, by_exact_gap, curve }
import ../rules/question { Band, Gap }
import ../rules/sitting { Answer }
import ../rules/tally { Tally, tally }
import ../words/verdicts { out_of, range_of }

// The scale is logarithmic, and gives each band a quarter of the width.
fn across(gap: F64) -> F64 { (25 * ((gap + 2.5) / 2).log2()).round_to(1) }

fn down(accuracy: F64) -> F64 { (100 - 100 * accuracy).round_to(1) }

pub view ForgettingCurve(answers: List<Answer>) {
  points = curve(answers)

  <figure class="chart large">
    <svg role="img" aria-label={in_words(points)}>
      <Axes/>
      for point in points {
        <LikelyRange x={across(point.mean_gap)} score={point.score}/>
      }
      <ExactGaps answers={answers}/>
      <Curve points={points}/>
      for point in points {
        <text
          class="value"
          x="{across(point.mean_gap)}%"
          y="{down(point.score.accuracy())}%"
          dy="-15"
        >
          "{point.score.percent()}%"
        </text>
      }
    </svg>
    <figcaption>"Slides between study and test"</figcaption>
  </figure>
}

pub view SmallCurve(answers: List<Answer>) {
  points = curve(answers)

  <div class="chart">
    <svg role="img" aria-label={in_words(points)}><Axes/><Curve points={points}/></svg>
  </div>
}

fn in_words(points: [Reading]) -> Text { points.map(dot_label).join(". ") }

pub fn dot_label(point: Reading) -> Text {
  "{out_of(point.score)} right at gaps of {range_of(point.band)}"
}

fn ring_label(gap: Gap, score: Tally) -> Text { "{out_of(score)} right at a gap of {gap}" }

// The tooltips of the curve of forgetting.
pub fn figures_of(answers: [Answer]) -> List<Text> {
  curve(answers).map(dot_label)
    + by_exact_gap(answers).map(((gap, score)) => ring_label(gap, score))
}

// Beyond this many cards, a phone has no room for each dot's percentage, or for dots of full size.
const max_labeled = 8

// A dot for each card, evenly spaced.
pub view Trend(oldest_first: List<Card>) {
  count = oldest_first.size
  is_crowded = count > max_labeled

  <figure class="chart large" class.crowded={is_crowded}>
    <svg
      role="img"
      aria-label="Your accuracy in {count.with_noun("lesson", "lessons")}, oldest first"
    >
      <Levels/>
      for index, card in oldest_first key index {
        score = tally(card.answers)
        (x, y) = ((100 * (F64(index) + 0.5) / F64(count)).round_to(1), down(score.accuracy()))
        <LikelyRange x={x} score={score}/>
        <circle class="point" cx="{x}%" cy="{y}%" r="6.5" data-tip={card_label(card)}/>
        if not is_crowded {
          <text class="value" x="{x}%" y="{y}%" dy="-15">"{score.percent()}%"</text>
        }
      }
    </svg>
    <figcaption>"Lessons, oldest first"</figcaption>
  </figure>
}

pub fn card_label(card: Card) -> Text {
  score = tally(card.answers)
  "{out_of(score)} right ({score.percent()}%) on {locale.date_time(card.finished_at)}"
}

view Levels() {
  <rect class="below-chance" y="50%" width="100%" height="50%"/>
  for percent in [0, 25, 50, 75, 100] {
    y = 100 - percent
    <line class="grid" class.chance={percent == 50} x2="100%" y1="{y}%" y2="{y}%"/>
    <text class="level" x="-8" y="{y}%" dy="4">"{percent}%"</text>
  }
  <text class="guessing" x="6" y="50%" dy="16">"guessing"</text>
}

view Axes() {
  <Levels/>
  for band in Band.all {
    start = 25 * Int(band)
    <line class="grid" x1="{start + 25}%" x2="{start + 25}%" y2="100%"/>
    <text class="band" x="{F64(start) + 12.5}%" y="100%" dy="24">{range_of(band)}</text>
  }
}

view LikelyRange(x: F64, score: Tally) {
  (low, high) = score.likely_range()

  <line class="range" x1="{x}%" x2="{x}%" y1="{down(low)}%" y2="{down(high)}%"/>
}

// A ring's area is its share of the questions.
view ExactGaps(answers: List<Answer>) {
  for (gap, score) in by_exact_gap(answers) key gap {
    <circle
      class="exact"
      cx="{across(F64(gap))}%"
      cy="{down(score.accuracy())}%"
      r={16 * (F64(score.asked) / F64(answers.size)).sqrt()}
      data-tip={ring_label(gap, score)}
    />
  }
}

view Curve(points: List<Reading>) {
  for index in 1..points.size {
    (from, to) = (points[index - 1], points[index])
    <line
      class="slope"
      x1="{across(from.mean_gap)}%"
      y1="{down(from.score.accuracy())}%"
      x2="{across(to.mean_gap)}%"
      y2="{down(to.score.accuracy())}%"
    />
  }
  for point in points {
    <circle
      class="point {point.band.name}"
      cx="{across(point.mean_gap)}%"
      cy="{down(point.score.accuracy())}%"
      r="6.5"
      data-tip={dot_label(point)}
    />
  }
}
