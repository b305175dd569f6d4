import ./school
import ./views/classroom { Classroom }
import ./views/welcome { Welcome }

view Page() {
  if school.sitting is some(sitting) { <Classroom sitting={sitting}/> } else { <Welcome/> }
}
