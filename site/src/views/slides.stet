// The two kinds of slide.
import icons { Icon }
import ../rules/question { Question, Side }
import ../rules/specimen { Specimen }
import ../school
import ../words/names { latin_name }
import ./picture { Picture }

pub view StudySlide(specimen: Specimen) {
  <figure class="plate study">
    <Picture specimen={specimen}/>
    <figcaption><i>{latin_name(specimen.family)}</i></figcaption>
    <div class="timer" style.width="{100 - school.study_percent}%"></div>
  </figure>
}

pub view QuizSlide(question: Question, picked: Side?) {
  <div class="pair">
    for side in Side.all {
      <Choice question={question} side={side} picked={picked}/>
    }
  </div>
}

view Choice(question: Question, side: Side, picked: Side?) {
  is_answered = picked is not none
  is_original = is_answered and side == question.side
  is_cousin = is_answered and side != question.side

  <button
    class="plain plate choice {side.name}"
    class.original={is_original}
    class.cousin={is_cousin}
    class.picked={picked == side}
    aria-disabled={is_answered}
    on.click={school.pick(side)}
  >
    <Picture specimen={question.shown_on(side)}/>
    <span class="label">
      if is_original {
        <Icon name={icons.check}/>
        "The one you saw"
      } else if is_cousin {
        if picked == side { <Icon name={icons.x}/> }
        "Its cousin"
      } else {
        "This one"
        <kbd class="wide-only">
          if side == :left { "←" } else { "→" }
        </kbd>
      }
    </span>
  </button>
}
