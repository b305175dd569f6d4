import ./question { Side }
import ./recent { Recent }
import ./scheduler { Length, weave }

fn pictures_on(slide: Slide) -> List<Specimen> {
  match slide {
    :study(specimen) => [specimen]
    :quiz(question) => Side.all.map(side => question.shown_on(side))
  }
}

// The lessons that a newcomer is given before the collection runs out.
pub fn whole_course(length: Length, seed: Int) -> List<Lesson> {
  var lessons = List<Lesson>(), recent = Recent {}, seen = Seen(), rng = random.new(seed)
  loop {
    planned = weave(length, rng.below(1 << 48), recent)
    lesson = restocked(planned, seen, rng.below(1 << 48)) else return lessons
    for slide in lesson.slides {
      if slide is :study(specimen) { recent.add(specimen.family) }
      for specimen in pictures_on(slide) { seen.add(specimen) }
    }

    lessons.push(lesson)
  }
}

test "the collection lasts until most of it has been seen, and no lesson repeats any of it" {
  set_time_limit(120s)
  (length, at_least) = each((Length.short, 90), (Length.standard, 50), (Length.long, 33))
  lessons = whole_course(length, each(0..4))
  var pictured = Set<Specimen>(), taught = List<Family>()
  for lesson in lessons {
    specimens = Set.of(lesson.slides.flat_map(pictures_on))
    expect not pictured.has_any(specimens)
    pictured.add_all(specimens)
    for slide in lesson.slides {
      :study(specimen) = slide else continue
      expect not taught.last_items(180).has(specimen.family)
      taught.push(specimen.family)
    }
  }

  expect lessons.size >= at_least and pictured.size > 3500
}
