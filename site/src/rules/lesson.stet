// A lesson's slides. The type's claims are the rules of the quiz, so no scheduler can break them.
import ./question { Band, Gap, Question, Side, band_of }
import ./specimen { Family, Feature, Specimen, on_display }

pub type Slide = study(Specimen) | quiz(Question)

// The specimen that a slide teaches or asks about.
pub fn Slide.subject(self) -> Specimen {
  match self {
    :study(specimen) => specimen
    :quiz(question) => question.specimen
  }
}

// The same slide, about another specimen.
pub fn Slide.with_subject(self, specimen: Specimen) -> Slide {
  match self {
    :study(_) => :study(specimen)
    :quiz(question) => :quiz(Question { ..question, specimen })
  }
}

pub fn Slide.asks_in(self, band: Band) -> Bool {
  claim result == (self is :quiz(question) and band.shortest <= question.gap <= band.longest)

  self is :quiz(question) and question.band() == band
}

pub fn Slide.asks_about(self, band: Band, feature: Feature) -> Bool {
  claim result
    == (self is :quiz(question)
      and band.shortest <= question.gap <= band.longest
      and question.feature == feature)

  @asks_in(band) and self is :quiz(question) and question.feature == feature
}

spec fn tests(slide: Slide, specimen: Specimen) -> Bool {
  slide is :quiz(question) and question.specimen == specimen
}

pub spec fn shows(slide: Slide, specimen: Specimen) -> Bool {
  match slide {
    :study(studied) => studied == specimen
    :quiz(question) => question.shown_on(:left) == specimen or question.shown_on(:right) == specimen
  }
}

// Whether two slides differ in nothing but their specimens.
pub spec fn has_same_plan(slide: Slide, other: Slide) -> Bool {
  match (slide, other) {
    (:study(_), :study(_)) => true
    (:quiz(ours), :quiz(theirs)) =>
      ours.gap == theirs.gap and ours.feature == theirs.feature and ours.side == theirs.side
    else => false
  }
}

spec fn is_even(slides: [Slide]) -> Bool {
  every band: Band {
    every other: Band {
      slides.count(slide => slide.asks_in(band)) <= slides.count(slide => slide.asks_in(other)) + 1
    }
  }
}

pub spec fn takes_features_in_turn(slides: [Slide], band: Band) -> Bool {
  every feature: Feature {
    every other: Feature {
      slides.count(slide => slide.asks_about(band, feature))
        <= slides.count(slide => slide.asks_about(band, other)) + 1
    }
  }
}

// `met_before` has the families that the player had met lately when the lesson began.
pub type Lesson { pub readonly slides: List<Slide>, pub readonly met_before: List<Family> }
  // A question's specimen was studied with exactly `gap` slides in between.
  claim every at in 0..@slides.size {
    if @slides[at] is :quiz(question) {
      question.gap < at and @slides[at - question.gap - 1] == :study(question.specimen)
    }
  }
  // Those two are the only slides on which anything from that family appears.
  claim every later in 0..@slides.size {
    every earlier in 0..later {
      if @slides[earlier].subject().family == @slides[later].subject().family {
        @slides[later] is :quiz(question) and question.gap == later - earlier - 1
      }
    }
  }
  // Nothing appears from one of those families, or from one that's on the first screen.
  claim every slide in @slides { not @met_before.has(slide.subject().family) }
  claim every slide in @slides {
    every exhibit in on_display { exhibit.family != slide.subject().family }
  }
  // At no point is one band of gaps more than one question ahead of another.
  claim every end in 0..=@slides.size { is_even(@slides[..end]) }
  // Nor, within a band, is one feature, so a lesson that's finished early is balanced too.
  claim every end in 0..=@slides.size {
    every band: Band { takes_features_in_turn(@slides[..end], band) }
  }

// These are the rules in the specification's words, for any question and any other slide.
pub proof fn keeps_the_rules(lesson: Lesson, question: Question, at: Int, other: Int) {
  require 0 <= at < lesson.slides.size and lesson.slides[at] == :quiz(question)
  require 0 <= other < lesson.slides.size and other != at
  claim not tests(lesson.slides[other], question.specimen)
  claim not shows(lesson.slides[other], question.cousin())
  claim not on_display.has(question.cousin())
  claim not lesson.met_before.has(question.cousin().family)
  claim shows(lesson.slides[other], question.specimen) == (at - other - 1 == question.gap)
}

pub fn Lesson.new(take met_before: List<Family> = []) -> Lesson {
  Lesson { slides: [], met_before }
}

pub fn Lesson.has_shown(self, family: Family) -> Bool {
  on_display.any(exhibit => exhibit.family == family)
    or @met_before.has(family)
    or @slides.any(slide => slide.subject().family == family)
}

pub fn Lesson.study(edit self, specimen: Specimen) {
  proved require not @has_shown(specimen.family)
  claim @slides == old @slides + [:study(specimen)]

  @slides.push(:study(specimen))
}

// Teaches `specimen` in place of the one from `family`, and asks about it if that was asked about.
pub fn Lesson.substitute(edit self, family: Family, specimen: Specimen) {
  proved require not @has_shown(specimen.family)

  @slides = @slides.map(slide => {
    if slide.subject().family == family { slide.with_subject(specimen) } else { slide }
  })

  // No gap has changed, so the bands are as even as they were.
  prove every end in 0..=@slides.size {
    every band: Band {
      @slides[..end].count(slide => slide.asks_in(band))
        == (old @slides)[..end].count(slide => slide.asks_in(band))
    }
  }

  // Nor has any feature.
  prove every end in 0..=@slides.size {
    every band: Band {
      every feature: Feature {
        @slides[..end].count(slide => slide.asks_about(band, feature))
          == (old @slides)[..end].count(slide => slide.asks_about(band, feature))
      }
    }
  }
}

// How this specimen's cousin will differ, if it's asked about at all.
pub fn Lesson.feature_tested(self, specimen: Specimen) -> Feature? {
  claim (result is none) == (every slide in @slides { not tests(slide, specimen) })
  claim every slide in @slides {
    if slide is :quiz(question) and question.specimen == specimen { result == question.feature }
  }

  for slide in @slides {
    if slide is :quiz(question) and question.specimen == specimen { return question.feature }
  }

  none
}

// Whether the next slide could test a specimen across this gap.
pub fn Lesson.can_ask(self, gap: Gap) -> Bool {
  at = @slides.size - gap - 1
  at >= 0
    and @slides[at] is :study(specimen)
    and @slides[at + 1..].all(slide => slide.subject().family != specimen.family)
}

// A band is due when no other has had fewer questions.
pub fn Lesson.is_due(self, band: Band) -> Bool {
  Band.all.all(other => @asked_in(band) <= @asked_in(other))
}

// A feature has its turn in a band when no other has had fewer questions there.
pub fn Lesson.has_turn(self, band: Band, feature: Feature) -> Bool {
  Feature.all.all(other => @asked_about(band, feature) <= @asked_about(band, other))
}

pub fn Lesson.ask(edit self, gap: Gap, feature: Feature, side: Side) {
  proved require @can_ask(gap) and @is_due(band_of(gap)) and @has_turn(band_of(gap), feature)

  specimen = @slides[@slides.size - gap - 1].subject()
  @slides.push(:quiz(Question { specimen, feature, gap, side }))
}

pub fn Lesson.asked_in(self, band: Band) -> Int { @slides.count(slide => slide.asks_in(band)) }

pub fn Lesson.asked_about(self, band: Band, feature: Feature) -> Int {
  @slides.count(slide => slide.asks_about(band, feature))
}

pub fn Lesson.question_count(self) -> Int { @slides.count(slide => slide is :quiz(_)) }

// Each question is in just one band, and about just one feature.
pub proof fn counts_add_up(lesson: Lesson) {
  claim lesson.question_count()
    == lesson.asked_in(:fresh)
      + lesson.asked_in(:recent)
      + lesson.asked_in(:older)
      + lesson.asked_in(:distant)
  claim every band: Band {
    lesson.asked_in(band)
      == lesson.asked_about(band, :outline)
        + lesson.asked_about(band, :color)
        + lesson.asked_about(band, :markings)
  }
}

pub fn Lesson.ends_on_a_question(self) -> Bool { @slides.last() is some(:quiz(_)) }
