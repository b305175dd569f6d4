import ./school
import ./views/classroom { Classroom }
import ./views/report { Report }
import ./views/welcome { Welcome }

view Page() {
  if school.sitting is some(sitting) {
    <Classroom sitting={sitting}/>
  } else if school.card is some(card) {
    <Report card={card}/>
  } else {
    <Welcome/>
  }
}
