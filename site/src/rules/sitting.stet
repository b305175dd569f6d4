// One player's way through a lesson, and the answers that it records.
import json { Json }
import random
import ./cabinet { is_all_new, renew }
import ./lesson { Lesson, Slide, has_same_plan }
import ./question { Band, Question, Side }
import ./recent { Recent }
import ./seen { Seen }
import ./specimen { Feature, Specimen }

// `position` counts the slides that came before the question.
pub data Answer { key position: Size, question: Question, picked: Side }
pub Answer is Json

pub fn Answer.is_right(self) -> Bool {
  claim result == (@question.shown_on(@picked) == @question.specimen)

  @picked == @question.side
}

// The position of the slide on which the specimen was studied.
pub fn Answer.studied_at(self) -> Int { @position - @question.gap - 1 }

pub spec fn count_in(answers: [Answer], band: Band) -> Int {
  answers.count(answer => band.shortest <= answer.question.gap <= band.longest)
}

// However many answers a player gave before tiring, no band had two more of them than another.
pub spec fn is_always_even(answers: [Answer]) -> Bool {
  every end in 0..=answers.size {
    every band: Band {
      every other: Band {
        count_in(answers[..end], band) <= count_in(answers[..end], other) + 1
      }
    }
  }
}

pub spec fn count_about(answers: [Answer], band: Band, feature: Feature) -> Int {
  answers.count(answer => {
    answer.question.feature == feature and band.shortest <= answer.question.gap <= band.longest
  })
}

// Nor, within a band, did any feature have two more than another.
pub spec fn has_features_in_turn(answers: [Answer]) -> Bool {
  every end in 0..=answers.size {
    every band: Band {
      every feature: Feature {
        every other: Feature {
          count_about(answers[..end], band, feature) <= count_about(answers[..end], band, other) + 1
        }
      }
    }
  }
}

// The number of slides that the player is done with.
spec fn done_with(position: Size, answers: [Answer]) -> Int {
  if answers.last()?.position == position { position + 1 } else { position }
}

pub type Sitting {
  pub readonly lesson: Lesson,
  pub readonly position: Size,
  pub readonly answers: List<Answer>,
}
  claim @position < @lesson.slides.size
  // An answer records the question that was on the screen, and its gap leads back to the study.
  claim every answer in @answers {
    0 <= answer.studied_at() < answer.position <= @position
      and @lesson.slides[answer.position] == :quiz(answer.question)
      and @lesson.slides[answer.studied_at()] == :study(answer.question.specimen)
  }
  // No question is answered twice.
  claim every later in 0..@answers.size {
    every earlier in 0..later { @answers[earlier].position < @answers[later].position }
  }
  // No question is skipped.
  claim every passed in 0..@position {
    if @lesson.slides[passed] is :quiz(_) {
      any answer in @answers { answer.position == passed }
    }
  }
  // So the answers are spread over the bands just as the lesson's questions are.
  claim every band: Band {
    count_in(@answers, band)
      == @lesson.slides[..done_with(@position, @answers)].count(slide => slide.asks_in(band))
  }
  claim is_always_even(@answers)
  // The same goes for the features.
  claim every band: Band {
    every feature: Feature {
      count_about(@answers, band, feature)
        == @lesson.slides[..done_with(@position, @answers)].count(
          slide => slide.asks_about(band, feature)
        )
    }
  }
  claim has_features_in_turn(@answers)

pub fn Sitting.new(take lesson: Lesson) -> Sitting {
  require not lesson.slides.is_empty()
  claim result.lesson == lesson and result.position == 0 and result.answers.is_empty()

  Sitting { lesson, position: 0, answers: [] }
}

pub fn Sitting.slide(self) -> Slide { @lesson.slides[@position] }

// The answer that was given to the slide on the screen.
pub fn Sitting.current_answer(self) -> Answer? {
  last = try @answers.last()
  if last.position == @position { last } else { none }
}

pub fn Sitting.awaits_answer(self) -> Bool {
  claim result
    == (@lesson.slides[@position] is :quiz(_)
      and every answer in @answers { answer.position != @position })

  @slide() is :quiz(_) and @current_answer() is none
}

// Only the first pick counts, and only while a question is on the screen.
pub fn Sitting.pick(edit self, side: Side) {
  claim @position == old @position and @lesson == old @lesson
  claim if old @awaits_answer() {
    @current_answer()?.picked == side and @answers[..@answers.size - 1] == old @answers
  } else {
    @answers == old @answers
  }

  if @slide() is :quiz(question) and @current_answer() is none {
    @answers.push(Answer { position: @position, question, picked: side })
  }
}

pub fn Sitting.is_on_last_slide(self) -> Bool { @position == @lesson.slides.size - 1 }

// From then on the lesson has its card, though the last feedback is still to be shown.
pub fn Sitting.has_last_answer(self) -> Bool { @is_on_last_slide() and not @awaits_answer() }

// Slides are never skipped or repeated, since that would make a recorded gap untrue.
// Returns false, and stays where it is, if another tab has used up all that could come next.
pub fn Sitting.advance(edit self, recent: Recent, seen: Seen, seed: Int) -> Bool {
  spec stays = old @awaits_answer() or old @is_on_last_slide() or not result
  claim @position == old @position + (if stays { 0 } else { 1 })
  claim @answers == old @answers and @lesson.met_before == old @lesson.met_before

  // The player is never taught a family that they've met lately, even since the lesson began. Nor
  // have they ever seen the specimen, or the cousin that it will be up against.
  claim if not stays and @lesson.slides[@position] is :study(specimen) {
    not recent.families.has(specimen.family) and every slide in @lesson.slides {
      if slide.subject() == specimen { is_all_new(slide, seen) }
    }
  }

  // It only gives up if each specimen that it could teach has been seen, or has a cousin that has.
  claim if not result {
    every specimen: Specimen {
      recent.families.has(specimen.family)
        or @lesson.has_shown(specimen.family)
        or seen.has(specimen)
        or any feature: Feature { seen.has(specimen.cousin(feature)) }
    }
  }

  // It may take another specimen, but it changes no slide that they've seen, and no gap.
  claim @lesson.slides.size == old @lesson.slides.size
  claim every at, slide in @lesson.slides {
    if at <= old @position {
      slide == (old @lesson).slides[at]
    } else {
      has_same_plan(slide, (old @lesson).slides[at])
    }
  }

  if @awaits_answer() or @is_on_last_slide() { return true }

  var rng = random.new(seed)
  if not renew(edit @lesson, @position + 1, recent.families, seen, edit rng) { return false }
  @position += 1
  true
}
