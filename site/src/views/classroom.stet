// The screen on which a lesson is given.
import ../rules/sitting { Sitting }
import ../school
import ../words/patter { remark }
import ./slides { QuizSlide, StudySlide }
import ./teacher { Teacher }

pub view Classroom(sitting: Sitting) {
  <main class="classroom">
    <header>
      <h1>"Slide {sitting.position + 1}"</h1>
      <Progress sitting={sitting}/>
    </header>
    <Teacher remark={remark(sitting)}/>
    <section class="stage">
      match sitting.slide() {
        :study(specimen) => <StudySlide key={sitting.position} specimen={specimen}/>
        :quiz(question) => <QuizSlide
          key={sitting.position}
          question={question}
          picked={sitting.current_answer()?.picked}
        />
      }
    </section>
  </main>
}

// This counts questions, since the number of slides that are left would give the last one away.
view Progress(sitting: Sitting) {
  total = sitting.lesson.question_count()

  <div class="pips" role="img" aria-label="{sitting.answers.size} of {total} questions answered">
    for number in 0..total {
      is_right = sitting.answers.get(number).map(answer => answer.is_right())
      <span class.right={is_right == true} class.wrong={is_right == false}></span>
    }
  </div>
}
