// The first screen's list of earlier report cards.
import locale
import widgets/dialog
import ../archive
import ../rules/card { max_cards }
import ../rules/tally { tally }
import ../school
import ../words/verdicts { out_of }

pub view PastCards() {
  <section class="past">
    <header>
      <h2>"Your report cards"</h2>
      <button class="chalk small" on.click={ask_to_erase()}>"Erase them"</button>
    </header>
    if archive.gradebook.is_damaged {
      <p class="notice">"Something that was saved couldn't be read, so a card may be missing."</p>
    }
    <div class="cards">
      for index, card in archive.cards key index {
        <button on.click={school.open_card(card)}>
          <strong>{out_of(tally(card.answers))}</strong>
          <small>{locale.date_time(card.finished_at)}</small>
        </button>
      }
    </div>
    <p class="limit">"This list keeps the newest {max_cards} cards."</p>
  </section>
}

action ask_to_erase() {
  skip if running

  question = "Erase all of your report cards?"
  if await dialog.confirm(question, accept: "Erase", is_destructive: true) { archive.erase_cards() }
}
