// The first screen's list of the newest report cards.
import locale
import widgets/dialog
import ../archive
import ../rules/gradebook { max_cards }
import ../rules/tally { tally }
import ../screen
import ../words/verdicts { out_of }

const shown_count = 6

pub view PastCards() {
  <section class="past">
    <header>
      <h2>"Your report cards"</h2>
      <div class="row">
        <button class="chalk small" on.click={screen.open_gradebook()}>"Open the gradebook"</button>
        if archive.has_damaged_cards or not archive.listed_cards.is_empty() {
          <button class="chalk small" on.click={ask_to_erase()}>"Erase them"</button>
        }
      </div>
    </header>
    <DamageNotice/>
    <div class="cards">
      for index, card in archive.listed_cards.first_items(shown_count) key index {
        <button on.click={screen.open_card(card)}>
          <strong>{out_of(tally(card.answers))}</strong>
          <small>{locale.date_time(card.finished_at)}</small>
        </button>
      }
    </div>
    <p class="limit">
      if archive.listed_cards.is_empty() { "There are none yet. " }
      "The gradebook keeps the newest {max_cards} cards."
    </p>
  </section>
}

pub view DamageNotice() {
  if archive.has_damaged_cards {
    <p class="notice">"Something that was saved couldn't be read, so a card may be missing."</p>
  }
}

// With no cards to count, the button is only there if something is damaged.
fn erase_question(count: Int) -> Text {
  match count {
    0 => "Erase what couldn't be read of your report cards?"
    1 => "Erase your 1 report card?"
    else => "Erase all {count} of your report cards?"
  }
}

action ask_to_erase() {
  skip if running

  var detail = ""
  loop {
    counted = archive.held_cards
    question = erase_question(counted.size)
    if not await dialog.confirm(question, detail: detail, accept: "Erase", is_destructive: true) {
      return
    }

    archive.read_cards_again()
    if archive.held_cards.all(card => counted.has(card)) { return archive.erase_cards() }
    detail = "Another tab has added to your cards."
  }
}
