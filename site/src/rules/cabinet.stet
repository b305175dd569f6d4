// Chooses the specimen that the teacher brings out next.
import random { Rng }
import ./lesson { Lesson, Slide, has_same_plan, shows }
import ./seen { Seen }
import ./specimen {
  Family, Feature, Form, Hue, Pattern, Specimen, Variety, all_families, members_of,
}

// The more families that are compared, the less the specimens of a lesson resemble each other.
const candidate_count = 36

pub fn one_of<T: Copy>(choices: [T], edit rng: Rng) -> T {
  require not choices.is_empty()

  choices[rng.below(choices.size)]
}

// The varieties are drawn evenly, so a specimen and its cousin are equally likely to be taught.
pub fn next_specimen(lesson: Lesson, edit rng: Rng) -> Specimen {
  claim not lesson.has_shown(result.family)

  var family = unshown_family(lesson, edit rng)
  for _ in 1..candidate_count {
    rival = unshown_family(lesson, edit rng)
    if familiarity(lesson, rival) < familiarity(lesson, family) { family = rival }
  }

  Specimen {
    family,
    outline: one_of(Variety.all, edit rng),
    color: one_of(Variety.all, edit rng),
    markings: one_of(Variety.all, edit rng),
  }
}

// A long lesson uses about 65 of the 540 families and avoids up to 190, so this takes few tries.
fn unshown_family(lesson: Lesson, edit rng: Rng) -> Family {
  claim not lesson.has_shown(result)

  loop {
    family = Family {
      form: one_of(Form.all, edit rng),
      hue: one_of(Hue.all, edit rng),
      pattern: one_of(Pattern.all, edit rng),
    }

    if not lesson.has_shown(family) { return family }
  }
}

// Whether a slide pictures nothing that's been on the player's screen.
pub spec fn is_all_new(slide: Slide, seen: Seen) -> Bool {
  every specimen: Specimen { not (shows(slide, specimen) and seen.has(specimen)) }
}

// The same lesson, with other specimens in place of any that the player has seen, or whose cousins
// they have. This is none if too little of the collection is left.
pub fn restocked(planned: Lesson, seen: Seen, seed: Int) -> Lesson? {
  claim if result is some(lesson) {
    lesson.met_before == planned.met_before
      and lesson.slides.size == planned.slides.size
      and every at, slide in lesson.slides {
        is_all_new(slide, seen) and has_same_plan(slide, planned.slides[at])
      }
  }

  // So there's always a lesson for a newcomer, and for someone whose count has begun afresh.
  claim if every specimen: Specimen { not seen.has(specimen) } { result is not none }

  var lesson = planned, rng = random.new(seed)
  for at in 0..planned.slides.size {
    invariant lesson.met_before == planned.met_before and lesson.slides.size == planned.slides.size
    invariant every index, slide in lesson.slides { has_same_plan(slide, planned.slides[index]) }

    // Each slide that's been passed is new, and so is any question about it.
    invariant every index, slide in lesson.slides {
      studied_at = if slide is :quiz(question) { index - question.gap - 1 } else { index }
      if studied_at < at { is_all_new(slide, seen) }
    }

    if not renew(edit lesson, at, [], seen, edit rng) { return none }
  }

  lesson
}

// Swaps the specimen that's studied on this slide, if it or its cousin has been seen, or if its
// family is to be avoided. Returns false if there's nothing left to put in its place.
pub fn renew(edit lesson: Lesson, at: Int, avoided: [Family], seen: Seen, edit rng: Rng) -> Bool {
  require 0 <= at < lesson.slides.size

  :study(planned) = lesson.slides[at] else return true
  tested = lesson.feature_tested(planned)
  if is_new(planned, tested, seen) and not avoided.has(planned.family) { return true }

  specimen = new_specimen(lesson, tested, avoided, seen, edit rng) else return false
  lesson.substitute(planned.family, specimen)
  true
}

// This holds for a specimen just when it does for its cousin, so it favors neither of a pair.
fn is_new(specimen: Specimen, tested: Feature?, seen: Seen) -> Bool {
  not seen.has(specimen) and not (tested is some(feature) and seen.has(specimen.cousin(feature)))
}

spec fn would_do(
  specimen: Specimen,
  lesson: Lesson,
  tested: Feature?,
  avoided: [Family],
  seen: Seen,
) -> Bool {
  family = specimen.family
  is_new(specimen, tested, seen) and not lesson.has_shown(family) and not avoided.has(family)
}

// Drawing families blindly might never end, so this goes through them all in a random order.
fn new_specimen(
  lesson: Lesson,
  tested: Feature?,
  avoided: [Family],
  seen: Seen,
  edit rng: Rng,
) -> Specimen? {
  claim if result is some(found) {
    would_do(found, lesson, tested, avoided, seen)
  } else {
    every other: Specimen { not would_do(other, lesson, tested, avoided, seen) }
  }

  var families = all_families(), candidates = List<Specimen>()
  rng.shuffle(edit families)
  for at, family in families {
    invariant every found in candidates { would_do(found, lesson, tested, avoided, seen) }
    invariant every other: Specimen {
      if families[..at].has(other.family) and would_do(other, lesson, tested, avoided, seen) {
        not candidates.is_empty()
      }
    }

    if lesson.has_shown(family) or avoided.has(family) { continue }
    stock = members_of(family).filter(member => is_new(member, tested, seen))
    if not stock.is_empty() { candidates.push(one_of(stock, edit rng)) }
    if candidates.size == candidate_count { break }
  }

  candidates.min_by(candidate => familiarity(lesson, candidate.family))
}

fn familiarity(lesson: Lesson, family: Family) -> Int {
  lesson.slides.sum(slide => {
    :study(studied) = slide else return 0
    shown = studied.family
    likeness(shown.form == family.form, shown.hue == family.hue, shown.pattern == family.pattern)
  })
}

// Sharing a form and something else is what gets two specimens mixed up.
table likeness(same_form: Bool, same_hue: Bool, same_pattern: Bool) -> Int {
  true  | false | false => 5
  true  | _     | _     => 40
  false | true  | true  => 4
  false | false | false => 0
  false | _     | _     => 1
}
