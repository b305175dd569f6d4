import ./school
import ./views/classroom { Classroom }

view Page() {
  if school.sitting is some(sitting) {
    <Classroom sitting={sitting}/>
  } else {
    <button on.click={school.begin()}>"Begin the lesson"</button>
  }
}
