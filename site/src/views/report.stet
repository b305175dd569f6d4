// The report card.
import locale
import widgets/tabs
import widgets/tooltips
import ../archive
import ../rules/card { Card }
import ../rules/pool { pooled }
import ../rules/sitting { Answer }
import ../rules/tally { Tally, tally }
import ../school
import ../screen
import ../words/verdicts { comment, curve_summary, out_of }
import ./chart { ForgettingCurve, figures_of }
import ./fading { Fading }
import ./review { Review }
import ./section { Figures, Footnote, Section }
import ./teacher { Owl }
import ./timeline { Timeline }

type Scope = this_lesson | all_lessons

pub view Report(card: Card) {
  var scope = Scope.this_lesson
  live cards = archive.cards_including(card)
  live is_pooled = @scope == :all_lessons and @cards.size > 1
  live answers = if @is_pooled { pooled(@cards) } else { card.answers }

  <Frame on.back={screen.close_card()}>
    <Heading
      score={tally(@answers)}
      source={if @is_pooled { "" } else { locale.date_time(card.finished_at) }}
    />
    if archive.is_unsaved(card) {
      <p class="unsaved" role="alert">
        <strong>"This card couldn't be saved. "</strong>
        "The browser's storage may be full. If you make room, it will be saved with your next card. "
        "Until then, reloading or closing this tab loses it, unless you save the gradebook to a file."
      </p>
    }
    if @cards.size > 1 {
      <tabs.Tabs
        id="scope"
        aria-label="Lessons"
        items={Scope.all}
        selected={@scope}
        on.select={@scope = value}
      >
        view label(tab) {
          if tab == :this_lesson { "This lesson" } else { "All {@cards.size} lessons" }
        }
      </tabs.Tabs>
      <tabs.Panel id="scope"><Findings answers={@answers} is_pooled={@is_pooled}/></tabs.Panel>
    } else {
      <Findings answers={@answers} is_pooled={false}/>
    }
  </Frame>
}

// The report on the cards that were ticked in the gradebook.
pub view PooledReport(cards: List<Card>) {
  live answers = pooled(cards)

  <Frame on.back={screen.open_gradebook()}>
    <Heading score={tally(@answers)} source="Pooled from {cards.size} lessons"/>
    <Findings answers={@answers} is_pooled={true}/>
  </Frame>
}

view Frame(children: view(), on.back) {
  <main class="desk report" tabindex="-1" autofocus>
    <nav>
      <button class="chalk" on.click={on.back()}>
        if screen.place is :start { "Back to the start" } else { "Back to the gradebook" }
      </button>
      <button class="gold" on.click={school.begin()}>"Take another lesson"</button>
    </nav>
    <article class="paper">children()</article>
    <tooltips.Tooltips/>
  </main>
}

view Heading(score: Tally, source: Str) {
  <header>
    <Owl mood={if score.percent() >= 70 { :pleased } else { :calm }}/>
    <div>
      <h1>"Report card"</h1>
      <p class="source">{source}</p>
      <p class="comment">{comment(score.percent())}</p>
    </div>
    <p class="score"><strong>{out_of(score)}</strong> " right"</p>
  </header>
}

view Findings(answers: List<Answer>, is_pooled: Bool) {
  <Forgetting answers={answers}/>
  <Fading answers={answers}/>
  if not is_pooled {
    <Timeline answers={answers}/>
    <Review answers={answers}/>
  }
}

view Forgetting(answers: List<Answer>) {
  <Section title="Your curve of forgetting" finding={curve_summary(answers)} id="forgetting">
    <ForgettingCurve answers={answers}/>
    <Footnote>
      "Each red dot gathers a range of gaps, and the small rings are the exact gaps. "
      "A pale bar shows where your true accuracy probably lies (an 80% interval)."
    </Footnote>
    <Figures subject="each dot and ring" lines={figures_of(answers)}/>
  </Section>
}
