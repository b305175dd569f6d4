// The screen on which a lesson is given.
import icons { Icon }
import widgets/dialog
import widgets/shortcuts { Command }
import ../rules/card { early_card_size }
import ../rules/sitting { Sitting }
import ../school
import ../words/finishing { early_offer }
import ../words/patter { remark }
import ./slides { QuizSlide, StudySlide }
import ./teacher { Teacher }

type Shortcut = pick_left | pick_right | pause

const commands: List<Command<Shortcut>> = [
  Command { id: Shortcut.pick_left, label: "Pick the left one", keys: "left" },
  Command { id: Shortcut.pick_right, label: "Pick the right one", keys: "right" },
  Command { id: Shortcut.pause, label: "Pause or resume", keys: "p" },
]

pub view Classroom(sitting: Sitting) {
  var listener = shortcuts.Listener()

  fn press(key: KeyEvent) {
    // A key that's still held from one question mustn't answer the next.
    if key.repeat { return }

    shortcut = @listener.press(key, commands) else return
    match shortcut {
      :pick_left => school.pick(:left)
      :pick_right => school.pick(:right)
      :pause => if school.is_paused { school.resume() } else { school.pause() }
    }
  }

  <main class="classroom" tabindex="-1" autofocus on.keydown={press(event)}>
    <header>
      <h1>"Slide {sitting.position + 1}"</h1>
      <Progress sitting={sitting}/>
      <button class="chalk small" on.click={school.pause()}>
        <Icon name={icons.pause}/>"Pause"
      </button>
    </header>
    <Teacher remark={remark(sitting)}/>
    <section class="stage">
      // A pause hides the slide, so that it gives no more time to study.
      if not school.is_paused { <CurrentSlide key={sitting.position} sitting={sitting}/> }
    </section>
    if school.is_paused {
      <dialog.Dialog aria-label="Paused" on.close={school.resume()} on.keydown={press(event)}>
        <PauseNotice sitting={sitting}/>
      </dialog.Dialog>
    }
  </main>
}

view CurrentSlide(sitting: Sitting) {
  match sitting.slide() {
    :study(specimen) => <StudySlide specimen={specimen}/>
    :quiz(question) => <QuizSlide
      candidates={question.candidates(sitting.current_answer()?.picked)}
    />
  }
}

view PauseNotice(sitting: Sitting) {
  <h2>"The lesson is paused"</h2>
  if sitting.has_last_answer() {
    <p>"That was the last question, and your report card is ready."</p>
  } else {
    <p>"Your forgetting isn't, so don't be long. If you leave, this lesson gets no report card."</p>
    <p id="early-offer">{early_offer(sitting)}</p>
  }
  <shortcuts.Sheet class="wide-only" commands={commands}/>
  <footer>
    <button on.click={school.leave()}>"Leave the lesson"</button>
    if not sitting.has_last_answer() {
      <button
        aria-describedby="early-offer"
        disabled={early_card_size(sitting) == 0}
        on.click={school.finish_early()}
      >
        "Finish early"
      </button>
    }
    <button class="primary" autofocus on.click={school.resume()}>"Resume"</button>
  </footer>
}

// This counts questions, since the number of slides that are left would give the last one away.
view Progress(sitting: Sitting) {
  total = sitting.lesson.question_count()

  <div class="pips" role="img" aria-label="{sitting.answers.size} of {total} questions answered">
    for number in 0..total {
      is_right = sitting.answers.get(number).map(answer => answer.is_right())
      <span class.right={is_right == true} class.wrong={is_right == false}></span>
    }
  </div>
}
