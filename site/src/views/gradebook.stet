// The screen that lists every report card.
import fields
import json
import locale
import extra/data_table { Query }
import widgets/dialog
import widgets/tooltips
import ../archive
import ../rules/card { Card }
import ../rules/gradebook { max_cards }
import ../rules/tally { tally }
import ../screen
import ../words/verdicts { out_of, trend_summary }
import ./chart { Trend, card_label }
import ./files { FileButtons }
import ./past_cards { DamageNotice }
import ./section { Figures, Footnote, Section }

pub view GradebookScreen() {
  <main class="desk gradebook" tabindex="-1" autofocus>
    <nav>
      <button class="chalk" on.click={screen.open_start()}>"Back to the start"</button>
    </nav>
    <DamageNotice/>
    <article class="paper">
      <h1>"Gradebook"</h1>
      <FileButtons/>
      <Progress cards={archive.listed_cards}/>
      <CardList cards={archive.listed_cards}/>
    </article>
    <tooltips.Tooltips/>
  </main>
}

view Progress(cards: List<Card>) {
  oldest_first = cards.reversed()

  <Section title="Are you improving?" finding={trend_summary(cards)} id="trend">
    if not cards.is_empty() {
      <Trend oldest_first={oldest_first}/>
      <Footnote>
        "Each red dot is a lesson. "
        "A pale bar shows where your true accuracy probably lay (an 80% interval)."
      </Footnote>
      <Figures subject="each lesson" lines={oldest_first.map(card_label)}/>
    }
  </Section>
}

// The id is the whole card, so a tick stays with its card when another tab changes the list.
data Line { id: Text, index: Int, finished: Text, score: Text, accuracy: Text }
Line is fields.Fields

fn line_of(index: Int, card: Card) -> Line {
  score = tally(card.answers)
  Line {
    id: json.encode(card),
    index,
    finished: locale.date_time(card.finished_at),
    score: out_of(score),
    accuracy: "{score.percent()}%",
  }
}

view CardList(cards: List<Card>) {
  live columns = [
    data_table.column("finished", "Finished", sortable: false, cell_class: "finished"),
    data_table.column("score", "Score", sortable: false, numeric: true, cell_class: "score"),
    data_table.column("accuracy", "Accuracy", sortable: false, numeric: true),
  ]
  live lines = List.filled_by(cards.size, index => line_of(index, cards[index]))
  live table = data_table.table(
    @lines,
    line => line.id,
    @columns,
    Query { page_size: max_cards },
    selectable: true,
  )
  live ticked = @table.selected_rows().map(line => cards[line.index])
  var was_refused = false

  action ask_to_remove(unwanted: List<Card>) {
    skip if running

    question = "Remove {unwanted.size.with_noun("report card", "report cards")}?"
    if await dialog.confirm(question, accept: "Remove", is_destructive: true) {
      @was_refused = not archive.remove_cards(unwanted)
      if not @was_refused { @table.clear_selection() }
    }
  }

  <Section
    title="Your report cards"
    finding="Choose a date to open its card, or tick two or more to pool them."
    id="cards"
  >
    <div class="row ticked">
      <button class="primary" disabled={@ticked.size < 2} on.click={screen.open_pool(@ticked)}>
        "Pool these"
      </button>
      <button disabled={@ticked.is_empty()} on.click={ask_to_remove(@ticked)}>
        "Remove these"
      </button>
      <span role="status">"{@ticked.size} ticked"</span>
      if @was_refused {
        <strong role="alert">
          "Nothing was removed, since the browser wouldn't save the change."
        </strong>
      }
    </div>
    <data_table.Table
      class="lessons"
      table={@table}
      label="Your report cards"
      empty="There are no cards yet."
      cards={false}
    >
      view cell(line, field) {
        card = cards.get(line.index) else return
        match field {
          "finished" => <button class="link" on.click={screen.open_card(card)}>
            {line.finished}
          </button>
          else => "{@table.cell_text(line, field)}"
        }
      }
    </data_table.Table>
    <Footnote>"The gradebook keeps the newest {max_cards} cards."</Footnote>
  </Section>
}
