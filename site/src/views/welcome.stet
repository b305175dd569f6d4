// The first screen.
import ../archive
import ../rules/scheduler { Length }
import ../rules/specimen { on_display }
import ../school
import ./past_cards { PastCards }
import ./picture { Picture }
import ./teacher { Owl }

pub view Welcome() {
  <main class="welcome" tabindex="-1" autofocus>
    <div class="hero">
      <div class="pitch">
        <p class="kicker">"A lesson in unnatural history"</p>
        <h1>"The Quiz You " <em>"Can't Predict"</em></h1>
        <blockquote>
          <Owl mood={:calm}/>
          <p>
            "“I shall show you my specimens. There will be a quiz, and it will come when you don't expect it.”"
          </p>
        </blockquote>
        if archive.has_lost_track {
          <p class="notice">
            "The record of what you've been shown is damaged, so some of it may return."
          </p>
        }
        <Enrollment/>
      </div>
      <div class="case" aria-hidden="true">
        for index, specimen in on_display[1..] key index { <Picture specimen={specimen}/> }
      </div>
    </div>
    <PastCards/>
    <Steps/>
  </main>
}

view Enrollment() {
  <div class="lengths" role="group" aria-label="Length of the lesson">
    for length in Length.all {
      <button class="chalk" aria-pressed={length == school.length} on.click={school.choose(length)}>
        <strong>"{length.question_count()} questions"</strong>
        <small>"about {length.minutes} min"</small>
      </button>
    }
  </div>
  <button class="gold" on.click={school.begin()}>"Begin the lesson"</button>
}

view Steps() {
  example = on_display[0]

  <ol class="steps">
    <li>
      <div class="tiles"><div><Picture specimen={example}/></div></div>
      <h2>"1. Study"</h2>
      <p>"Shells, beetles and seedpods go by, three seconds each. None of them exists."</p>
    </li>
    <li>
      <div class="tiles">
        <div><Picture specimen={example.cousin(:markings)}/></div>
        "or"
        <div><Picture specimen={example}/></div>
      </div>
      <h2>"2. Get ambushed"</h2>
      <p>
        "At any moment, pick the one you saw. Its cousin differs in outline, color or markings."
      </p>
    </li>
    <li>
      <div class="tiles">
        <svg class="doodle" viewBox="0 0 170 90" aria-hidden="true">
          <path d="M4 4V86H166"/>
          <path class="slope" d="M14 10C30 52 70 66 160 72"/>
        </svg>
      </div>
      <h2>"3. See what you forgot"</h2>
      <p>"Your report card draws your own curve of forgetting, and shows what faded first."</p>
    </li>
  </ol>
}
