// Values that the tests of several files share.
import ./question { Gap, Question }
import ./seen { Seen }
import ./sitting { Answer }
import ./specimen { Family, Feature, Form, Kind, Specimen, all_families, members_of }

pub fn sample(form: Form) -> Specimen {
  family = Family { form, hue: :red, pattern: :spots }
  Specimen { family, outline: :first, color: :first, markings: :first }
}

pub fn families_of(kind: Kind) -> List<Family> {
  all_families().filter(family => family.form.kind == kind)
}

// The count of someone who has seen the whole collection, apart from these families.
pub fn all_but(spared: [Family]) -> Seen {
  var seen = Seen()
  for family in all_families().filter(other => not spared.has(other)) {
    for specimen in members_of(family) { seen.add(specimen) }
  }

  seen
}

// Makes an answer for each gap, which is right if its letter in `marks` is "y".
pub fn marked(feature: Feature, gaps: [Gap], marks: Str) -> List<Answer> {
  List.filled_by(gaps.size, at => {
    question = Question { specimen: sample(:coil), feature, gap: gaps[at], side: :left }
    Answer { position: 30 + at, question, picked: if marks[at] == 'y' { :left } else { :right } }
  })
}
