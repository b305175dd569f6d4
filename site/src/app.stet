import widgets/dialog
import ./archive
import ./school
import ./screen
import ./views/classroom { Classroom }
import ./views/gradebook { GradebookScreen }
import ./views/report { PooledReport, Report }
import ./views/welcome { Welcome }

// These hold for every handler and task on the page.
claim never uses archive.add_card except [school.pick, school.finish_early]
claim before archive.erase_cards() { dialog.confirm returned true }
claim before archive.remove_cards(_) { dialog.confirm returned true }
claim before archive.bring_in(_, _) { dialog.confirm returned true }

claim before archive.count_afresh() {
  school.agrees_to_count_afresh returned true and dialog.confirm returned true
}

claim never uses Storage.set except [
  archive.add_card,
  archive.erase_cards,
  archive.remove_cards,
  archive.bring_in,
  archive.remember,
  archive.count,
  archive.count_afresh,
  archive.retry_count_and_families,
]

task open_each_screen_at_its_top {
  restart on school.sitting is none, screen.opened_card is none, screen.place

  Window.scroll("html", 0, 0)
}

view Page() {
  if school.sitting is some(sitting) {
    <Classroom sitting={sitting}/>
  } else if screen.opened_card is some(card) {
    <Report card={card}/>
  } else {
    match screen.place {
      :start => <Welcome/>
      :gradebook => <GradebookScreen/>
      :pool(cards) => <PooledReport cards={cards}/>
    }
  }
  <dialog.ConfirmDialog/>
}
