// The part of a report card that lays the lesson out from its first slide to its last.
import ../rules/findings { Third, third_of }
import ../rules/sitting { Answer }
import ../rules/tally { tally }
import ../words/names { latin_name }
import ../words/verdicts { out_of, stamina_summary }
import ./section { Figures, Footnote, Section }

pub view Timeline(answers: List<Answer>) {
  slides = slides_through(answers)

  <Section title="Did you get tired?" finding={stamina_summary(answers)} id="timeline">
    // A slide is one unit wide, and an arch is about as high as it's long.
    <svg
      viewBox="-0.5 -32 {slides} 34"
      preserveAspectRatio="none"
      role="img"
      aria-label="The {answers.size} questions, spread over {slides} slides"
    >
      for position in 0..slides { <path class="slide" d="M{position} 0h0.001"/> }
      for answer in answers { <Arch answer={answer}/> }
    </svg>
    <Thirds answers={answers}/>
    <Footnote>
      "Each arch runs from a specimen to its question: solid green if you were right, and dashed red if not. "
      "The questions came in fours, one from each range of gaps, so tiredness weighs on long and short gaps alike."
    </Footnote>
    <Figures subject="each arch" lines={answers.map(arch_label)}/>
  </Section>
}

fn slides_through(answers: [Answer]) -> Int {
  answers.last().map(answer => answer.position + 1) else 0
}

fn arch_label(answer: Answer) -> Text {
  name = latin_name(answer.question.specimen.family)
  "{name}: shown on slide {answer.studied_at() + 1}, asked on slide {answer.position + 1}"
}

view Arch(answer: Answer) {
  (from, to) = (answer.studied_at(), answer.position)

  <g class.missed={not answer.is_right()}>
    <path
      class="arch"
      d="M{from} 0A{F64(to - from) / 2} {to - from + 1} 0 0 1 {to} 0"
      data-tip={arch_label(answer)}
    />
    <path class="question" d="M{to} 0h0.001"/>
  </g>
}

// Each third's bracket reaches from the end of the one before to its own last question.
view Thirds(answers: List<Answer>) {
  ends = [0] + Third.all.map(third => slides_through(third_of(answers, third)))

  <ol class="thirds">
    for third in Third.all {
      <li style.flex-grow={ends[Int(third) + 1] - ends[Int(third)]}>
        <strong>{out_of(tally(third_of(answers, third)))}</strong>
        " {third.name} third"
      </li>
    }
  </ol>
}
