// The two kinds of slide.
import icons { Icon }
import ../rules/question { Candidate }
import ../rules/specimen { Specimen }
import ../school
import ../words/names { latin_name }
import ./picture { Picture }

pub view StudySlide(specimen: Specimen) {
  <figure class="plate study">
    <Picture specimen={specimen}/>
    <figcaption><i>{latin_name(specimen.family)}</i></figcaption>
    <div class="timer" style.width="{100 - school.study_percent}%"></div>
  </figure>
}

// This isn't given the question, so it can't show the answer too soon.
pub view QuizSlide(candidates: List<Candidate>) {
  <div class="pair">
    for candidate in candidates { <Choice candidate={candidate}/> }
  </div>
}

view Choice(candidate: Candidate) {
  Candidate { side, specimen, identity, is_picked } = candidate

  <button
    class="plain plate choice {side.name}"
    class.original={identity == :original}
    class.cousin={identity == :cousin}
    class.picked={is_picked}
    aria-disabled={identity != :secret}
    on.click={school.pick(side)}
  >
    <Picture specimen={specimen}/>
    <span class="label">
      if identity == :original {
        <Icon name={icons.check}/>
        "The one you saw"
      } else if identity == :cousin {
        if is_picked { <Icon name={icons.x}/> }
        "Its cousin"
      } else {
        "This one"
        <kbd class="wide-only">
          if side == :left { "←" } else { "→" }
        </kbd>
      }
    </span>
  </button>
}
