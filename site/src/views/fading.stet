// The part of a report card that compares outline, color and markings.
import ../rules/findings { about, clearly_first, curve }
import ../rules/question { Band }
import ../rules/sitting { Answer }
import ../rules/specimen { Feature, on_display }
import ../rules/tally { tally }
import ../words/verdicts { fading_summary, fate_of, out_of, title_of }
import ./chart { SmallCurve, dot_label }
import ./picture { Picture }
import ./section { Figures, Footnote, Section }

pub view Fading(answers: List<Answer>) {
  per_dot = answers.size / (Band.all.size * Feature.all.size)
  dots = Feature.all.flat_map(feature => {
    curve(about(answers, feature)).map(point => "{title_of(feature)}: {dot_label(point)}")
  })

  <Section title="What faded first" finding={fading_summary(answers)} id="fading">
    <div class="features">
      for feature in Feature.all { <FeatureCurve answers={answers} feature={feature}/> }
    </div>
    <Footnote>
      "A feature has faded once its score drops below 75%, and stays there as the longer gaps are counted in. "
      "“May have” and “may be” mean that it dropped, but on so few answers, or by so little, that it could just be bad luck. "
      "Each dot rests on {per_dot.with_noun("question", "questions")}"
      if per_dot < 6 { ", so take this as a hint. More lessons will sharpen it." } else { "." }
    </Footnote>
    <Figures subject="each feature" lines={dots}/>
  </Section>
}

view FeatureCurve(answers: List<Answer>, feature: Feature) {
  own = about(answers, feature)
  is_first = clearly_first(answers).has(feature)

  <div class="feature about-{feature.name}" class.first={is_first}>
    <header>
      <div>
        <h3>{title_of(feature)}</h3>
        <p class="total">"{out_of(tally(own))} right"</p>
      </div>
      <div class="example" aria-hidden="true">
        <Picture specimen={on_display[0]}/>
        <Picture specimen={on_display[0].cousin(feature)}/>
      </div>
    </header>
    <SmallCurve answers={own}/>
    <p class="fate">{fate_of(answers, feature)}</p>
  </div>
}
