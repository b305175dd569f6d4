// What the teacher says during a lesson.
import ../rules/sitting { Answer, Sitting }
import ./names { detail }

pub type Mood = calm | pouncing | pleased | sorry

pub data Remark { mood: Mood, headline: Text, aside: Text }

// An aside depends only on the slide's number, so it can't hint that a question is coming.
const asides: List<Text> = [
  "There will be a quiz, and it will come when you don't expect it.",
  "Note the outline, the color and the markings.",
  "I collected this one myself, at some personal risk.",
  "You won't find it in any textbook. I've checked.",
  "Is a question coming? I couldn't possibly say.",
  "It's often confused with its cousin, by lesser pupils.",
  "A pupil once proved that my quiz could never come. He was most surprised.",
  "The museum has asked for it back twice.",
  "No, you may not take notes.",
  "Some of these will never come up. Which ones? Ha.",
  "It has been rare ever since I invented it.",
]

// An aside stays for several slides, so that there's little to read while studying.
const slides_per_aside = 6

pub fn remark(sitting: Sitting) -> Remark {
  if sitting.current_answer() is some(answer) { return feedback(answer) }

  match sitting.slide() {
    :study(specimen) => Remark {
      mood: :calm,
      headline: "Observe this {specimen.family.form.kind.name}.",
      aside: asides[sitting.position / slides_per_aside % asides.size],
    }
    :quiz(_) => Remark {
      mood: :pouncing,
      headline: "Quiz! Which one did I show you?",
      aside: "The other is only a close cousin.",
    }
  }
}

fn feedback(answer: Answer) -> Remark {
  question = answer.question
  between = if question.gap == 0 { "nothing" } else { question.gap.with_noun("slide", "slides") }
  original = detail(question.specimen, question.feature)
  cousin = detail(question.cousin(), question.feature)
  (mood, verdict) = if answer.is_right() { (Mood.pleased, "Right") } else { (Mood.sorry, "Missed") }
  Remark {
    mood,
    headline: "{verdict}, with {between} in between.",
    aside: "The clue was its {question.feature.name}: {original}, not {cousin}.",
  }
}

// Until a question is answered, the teacher gives away neither its answer nor what's coming next.
pub proof fn gives_no_hint(one: Sitting, other: Sitting) {
  claim if one.awaits_answer() and other.awaits_answer() { remark(one) == remark(other) }
  claim if one.position == other.position
      and one.slide() == other.slide()
      and one.slide() is :study(_) {
    remark(one) == remark(other)
  }
}
