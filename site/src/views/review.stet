// The part of a report card that goes through the questions one by one.
import fields
import extra/data_table { Query }
import ../archive
import ../rules/sitting { Answer }
import ../rules/specimen { Feature, Specimen }
import ../words/names { detail, latin_name }
import ../words/verdicts { title_of }
import ./picture { Picture }
import ./section { Section }

data Line { number: Int, name: Text, difference: Text, gap: Int, mark: Text }
Line is fields.Fields

fn line_of(index: Int, answer: Answer) -> Line {
  Line {
    number: index + 1,
    name: latin_name(answer.question.specimen.family),
    difference: title_of(answer.question.feature),
    gap: answer.question.gap,
    mark: if answer.is_right() { "Right" } else { "Missed" },
  }
}

pub view Review(answers: List<Answer>) {
  var query = Query { page_size: 12 }
  live columns = [
    data_table.column("number", "No.", numeric: true, cell_class: "ordinal"),
    data_table.column("name", "You saw", cell_class: "seen"),
    data_table.column(
      "cousin",
      "Its cousin",
      sortable: false,
      cell_class: "unseen",
      has_data: false,
    ),
    data_table.column("difference", "Difference", cell_class: "difference"),
    data_table.column("gap", "Gap", numeric: true, cell_class: "gap"),
    data_table.column("mark", "Answer", cell_class: "verdict"),
  ]
  live lines = List.filled_by(answers.size, index => line_of(index, answers[index]))
  live table =
    data_table.table(@lines, line => "{line.number}", @columns, @query, on.query: @query = value)

  <Section
    title="Every question"
    finding="Here's each specimen beside the cousin that it was up against."
    id="review"
  >
    <data_table.Table class="questions" table={@table} label="Every question">
      view cell(line, field) {
        answer = answers.get(line.number - 1) else return
        question = answer.question
        match field {
          "name" => <Exhibit
            specimen={question.specimen}
            feature={question.feature}
            name={line.name}
          />
          "cousin" => <Exhibit specimen={question.cousin()} feature={question.feature}/>
          "mark" => <strong class="mark" class.missed={not answer.is_right()}>{line.mark}</strong>
          else => "{@table.cell_text(line, field)}"
        }
      }
    </data_table.Table>
    <data_table.Footer class="pages" table={@table}/>
  </Section>
}

view Exhibit(specimen: Specimen, feature: Feature, name: Str = "") {
  // The card may be older than the list of families, or than the count of specimens.
  task keep_out_of_lessons {
    restart on specimen

    archive.remember(specimen.family)
    archive.count(specimen)
  }

  <div class="exhibit">
    <Picture specimen={specimen}/>
    <span><i>{name}</i><small>{detail(specimen, feature)}</small></span>
  </div>
}
