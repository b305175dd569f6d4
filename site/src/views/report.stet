// The report card.
import widgets/tooltips
import ../rules/card { Card }
import ../rules/sitting { Answer }
import ../rules/tally { Tally, tally }
import ../school
import ../words/verdicts { comment, curve_summary, out_of }
import ./chart { ForgettingCurve }
import ./fading { Fading }
import ./review { Review }
import ./section { Footnote, Section }
import ./teacher { Owl }
import ./timeline { Timeline }

pub view Report(card: Card) {
  <main class="report" tabindex="-1" autofocus>
    <nav>
      <button class="chalk" on.click={school.close_card()}>"Back to the start"</button>
      <button class="gold" on.click={school.begin()}>"Take another lesson"</button>
    </nav>
    <article>
      <Heading score={tally(card.answers)}/>
      <Forgetting answers={card.answers}/>
      <Fading answers={card.answers}/>
      <Timeline answers={card.answers}/>
      <Review answers={card.answers}/>
    </article>
    <tooltips.Tooltips/>
  </main>
}

view Heading(score: Tally) {
  <header>
    <Owl mood={if score.percent() >= 70 { :pleased } else { :calm }}/>
    <div>
      <h1>"Report card"</h1>
      <p class="comment">{comment(score.percent())}</p>
    </div>
    <p class="score"><strong>{out_of(score)}</strong> " right"</p>
  </header>
}

view Forgetting(answers: List<Answer>) {
  <Section title="Your curve of forgetting" finding={curve_summary(answers)} id="forgetting">
    <ForgettingCurve answers={answers}/>
    <Footnote>
      "Each red dot gathers a range of gaps, and the small rings are the exact gaps. "
      "A pale bar shows where your true accuracy probably lies (an 80% interval)."
    </Footnote>
  </Section>
}
