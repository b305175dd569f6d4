// Values that the tests of several files share.
import json
import time
import ./backup { Backup }
import ./card { Card }
import ./question { Gap, Question, Side }
import ./recent { Recent }
import ./scheduler { Length, weave }
import ./seen { Seen }
import ./sitting { Answer }
import ./specimen { Family, Feature, Form, Kind, Specimen, all_families, members_of }

pub fn sample(form: Form) -> Specimen {
  family = Family { form, hue: :red, pattern: :spots }
  Specimen { family, outline: :first, color: :first, markings: :first }
}

pub fn families_of(kind: Kind) -> List<Family> {
  all_families().filter(family => family.form.kind == kind)
}

// The count of someone who has seen the whole collection, apart from these families.
pub fn all_but(spared: [Family]) -> Seen {
  var seen = Seen()
  for family in all_families().filter(other => not spared.has(other)) {
    for specimen in members_of(family) { seen.add(specimen) }
  }

  seen
}

// Makes an answer for each gap, which is right if its letter in `marks` is "y".
pub fn marked(feature: Feature, gaps: [Gap], marks: Str) -> List<Answer> {
  List.filled_by(gaps.size, at => {
    question = Question { specimen: sample(:coil), feature, gap: gaps[at], side: :left }
    Answer { position: 30 + at, question, picked: if marks[at] == 'y' { :left } else { :right } }
  })
}

// The card of a real lesson, finished at noon on this day of 2026. Its first answers are right.
pub fn card_on(day: Int, right: Int, asked: Int) -> Card {
  length = Length.all.first_where(it => it.question_count() == asked) else panic("no such length")
  var answers = List<Answer>()
  for position, slide in weave(length, day, Recent {}).slides {
    :quiz(question) = slide else continue
    wrong: Side = if question.side == :left { :right } else { :left }
    picked = if answers.size < right { question.side } else { wrong }
    answers.push(Answer { position, question, picked })
  }

  new_year = time.parse("2026-01-01T12:00:00Z") else panic("that's a time")
  Card { finished_at: new_year + 24h * (day - 1), answers }
}

// A card of 12 that's finished now, with a letter in `marks` for each band, as for `marked`.
pub fn card_marked(marks: Str) -> Card {
  answers = Feature.all.flat_map(feature => marked(feature, [0, 3, 9, 20], marks))
  Card {
    finished_at: Clock.now(),
    answers: List.filled_by(12, at => Answer { ..answers[at], position: 30 + at }),
  }
}

// Cards that differ only in their dates, oldest first.
pub fn run_of_cards(
  count: Int,
  first: Card = card_on(1, 7, 12),
  days_apart: Int = 1,
) -> List<Card> {
  List.filled_by(count, at => Card {
    ..first,
    finished_at: first.finished_at + 24h * days_apart * at,
  })
}

// The text of a file with these cards, the beetles on its list, and by default a count too.
pub fn file_of(cards: List<Card>, seen: Seen? = all_but(families_of(:shell))) -> Text {
  json.encode(Backup { seen, recent: Recent { families: families_of(:beetle) }, cards })
}
