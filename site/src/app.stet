import ./school
import ./views/classroom { Classroom }
import ./views/report { Report }
import ./views/welcome { Welcome }

task open_each_screen_at_its_top {
  restart on school.sitting is none, school.card is none

  Window.scroll("html", 0, 0)
}

view Page() {
  if school.sitting is some(sitting) {
    <Classroom sitting={sitting}/>
  } else if school.card is some(card) {
    <Report card={card}/>
  } else {
    <Welcome/>
  }
}
