// Values that the tests of several files share.
import ./question { Gap, Question }
import ./sitting { Answer }
import ./specimen { Family, Feature, Form, Hue, Kind, Pattern, Specimen }

pub fn sample(form: Form) -> Specimen {
  family = Family { form, hue: :red, pattern: :spots }
  Specimen { family, outline: :first, color: :first, markings: :first }
}

pub fn families_of(kind: Kind) -> List<Family> {
  Form.all.filter(form => form.kind == kind).flat_map(form => {
    Hue.all.flat_map(hue => Pattern.all.map(pattern => Family { form, hue, pattern }))
  })
}

// Makes an answer for each gap, which is right if its letter in `marks` is "y".
pub fn marked(feature: Feature, gaps: [Gap], marks: Str) -> List<Answer> {
  List.filled_by(gaps.size, at => {
    question = Question { specimen: sample(:coil), feature, gap: gaps[at], side: :left }
    Answer { position: 30 + at, question, picked: if marks[at] == 'y' { :left } else { :right } }
  })
}
