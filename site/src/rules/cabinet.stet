// Chooses the specimen that the teacher brings out next.
import random { Rng }
import ./lesson { Lesson }
import ./specimen { Family, Form, Hue, Pattern, Specimen, Variety }

// The more families that are compared, the less the specimens of a lesson resemble each other.
const candidate_count = 36

pub fn one_of<T: Copy>(choices: [T], edit rng: Rng) -> T {
  require not choices.is_empty()

  choices[rng.below(choices.size)]
}

// `avoided` has families to stay away from, besides those that the lesson knows of.
// The varieties are drawn evenly, so a specimen and its cousin are equally likely to be taught.
pub fn next_specimen(lesson: Lesson, avoided: [Family], edit rng: Rng) -> Specimen {
  claim not lesson.has_shown(result.family) and not avoided.has(result.family)

  var family = unshown_family(lesson, avoided, edit rng)
  for _ in 1..candidate_count {
    rival = unshown_family(lesson, avoided, edit rng)
    if familiarity(lesson, rival) < familiarity(lesson, family) { family = rival }
  }

  Specimen {
    family,
    outline: one_of(Variety.all, edit rng),
    color: one_of(Variety.all, edit rng),
    markings: one_of(Variety.all, edit rng),
  }
}

// A long lesson uses about 65 of the 540 families and avoids up to 370, so this takes few tries.
fn unshown_family(lesson: Lesson, avoided: [Family], edit rng: Rng) -> Family {
  claim not lesson.has_shown(result) and not avoided.has(result)

  loop {
    family = Family {
      form: one_of(Form.all, edit rng),
      hue: one_of(Hue.all, edit rng),
      pattern: one_of(Pattern.all, edit rng),
    }

    if not lesson.has_shown(family) and not avoided.has(family) { return family }
  }
}

fn familiarity(lesson: Lesson, family: Family) -> Int {
  lesson.slides.sum(slide => {
    :study(studied) = slide else return 0
    shown = studied.family
    likeness(shown.form == family.form, shown.hue == family.hue, shown.pattern == family.pattern)
  })
}

// Sharing a form and something else is what gets two specimens mixed up.
table likeness(same_form: Bool, same_hue: Bool, same_pattern: Bool) -> Int {
  true  | false | false => 5
  true  | _     | _     => 40
  false | true  | true  => 4
  false | false | false => 0
  false | _     | _     => 1
}
