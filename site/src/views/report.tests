import test_tabs { BrowserTab, css, open_tab }
import ../rules/question { Band, Question }
import ../rules/samples { card_marked, card_on, marked }
import ../rules/specimen { Feature, Form, Specimen, all_families }
import ../testing/pupil { Pupil, Sight, begin_lesson, difference, look_at }
import ../testing/steps { attribute_of, attributes_in }
import ../testing/stored { store_cards, tab_with, tab_with_two_cards }
import ../words/names { latin_name }

with test_tabs

// This pupil keeps colors for 5 slides, markings for 13, and outlines for good.
fn forgetful_pupil() -> Pupil {
  var pupil = begin_lesson(open_tab("/"))
  pupil.sit(
    24,
    (gap, feature) => feature == "outline" or gap <= (if feature == "color" { 5 } else { 13 }),
  )
  pupil
}

fn percent_at(tab: BrowserTab, selector: Str, name: Str) -> F64 {
  text = attribute_of(tab, selector, name)
  text.replace("%", "").to_float() else panic("that isn't a number")
}

test "the curve is drawn from the pupil's own answers and gaps" {
  set_time_limit(120s)
  pupil = forgetful_pupil()
  tab = pupil.tab
  expect tab.texts(css(".score strong")) == ["18 of 24"]
  expect tab.is_visible(
    "Your accuracy was 100% with 0–1 slides in between, and fell to 33% with 14–29."
  )
  expect tab.texts(css(".large .band")) == ["0–1", "2–5", "6–13", "14–29"]
  expect tab.texts(css(".large .value")) == ["100%", "100%", "67%", "33%"]

  gaps = pupil.notes.map(note => note.gap).sorted()
  for index, band in ["fresh", "recent", "older", "distant"] {
    (x, y) = (percent_at(tab, ".large .{band}", "cx"), percent_at(tab, ".large .{band}", "cy"))
    expect y == [0.0, 0.0, 33.3, 66.7][index]
    expect (x / 25).floor() == F64(index)
    expect (2 * (x / 25).exp2() - 2.5).is_near(F64(gaps.chunk(index, 6).sum()) / 6, 0.05)
    if index > 0 {
      expect tab.count(css(".large .slope[x2='{x}%'][y2='{y}%']")) == 1
    }

    if index < 3 {
      expect tab.count(css(".large .slope[x1='{x}%'][y1='{y}%']")) == 1
    }

    // These are the ends of Wilson's intervals for 6, 6, 4 and 2 out of 6, measured from the top.
    (bottom, top) = [(21.5, 0.0), (21.5, 0.0), (59.1, 14.8), (85.2, 40.9)][index]
    expect percent_at(tab, ".range[x1='{x}%']", "y1") == bottom
    expect percent_at(tab, ".range[x1='{x}%']", "y2") == top
  }

  for gap in Set.of(gaps) {
    notes = pupil.notes.filter(note => note.gap == gap)
    right = notes.count(note => note.is_right)
    ring = ".exact[data-tip='{right} of {notes.size} right at a gap of {gap}']"
    expect percent_at(tab, ring, "cy").is_near(100 - 100 * F64(right) / F64(notes.size), 0.1)
  }
}

test "the card says what faded first, and draws each feature's own curve" {
  set_time_limit(120s)
  tab = forgetful_pupil().tab
  expect tab.is_visible("Color faded first, at gaps of 6–13.")
  expect tab.texts(css(".feature h3")) == ["Outline", "Color", "Markings"]
  expect tab.texts(css(".feature .total")) == ["8 of 8 right", "4 of 8 right", "6 of 8 right"]
  expect tab.texts(css(".fate")) == ["Held to the end", "Faded at 6–13", "Faded at 14–29"]
  expect tab.texts(css(".feature.first h3")) == ["Color"]
  expect tab.has_text(css("#fading"), "Each dot rests on 2 questions, so take this as a hint.")
  for (feature, older, distant) in [
    ("outline", 0.0, 0.0), ("color", 100.0, 100.0), ("markings", 0.0, 100.0),
  ] {
    // The examples are hidden from screen readers, so their words come from the attribute.
    examples = [1, 2].map(at => {
      picture = ".about-{feature} .picture:nth-child({at})"
      Sight { ..look_at(tab, picture), words: attribute_of(tab, picture, "aria-label") }
    })

    expect difference(examples[0], examples[1]) == feature
    expect percent_at(tab, ".about-{feature} .older", "cy") == older
    expect percent_at(tab, ".about-{feature} .distant", "cy") == distant
  }
}

// Each feature has its right answers in each band, out of `per_dot`.
fn card_with(per_dot: Int, outline: [Int], color: [Int]) -> Card {
  var answers = List<Answer>()
  for (feature, rights) in [
    (Feature.outline, outline.list()),
    (Feature.color, color.list()),
    (Feature.markings, List.filled(4, per_dot)),
  ] {
    for band in Band.all {
      marks = "y".repeat(rights[Int(band)]).pad_end(per_dot, fill: 'n')
      for answer in marked(feature, List.filled(per_dot, band.shortest), marks) {
        answers.push(Answer { ..answer, position: 30 + answers.size })
      }
    }
  }

  Card { finished_at: Clock.now(), answers }
}

fn open_newest(cards: List<Card>) -> BrowserTab {
  tab = tab_with(cards)
  tab.click(css(".cards button:first-child"))
  tab
}

test "a fade that's only possible on one card is clear on five" {
  tab = open_newest(List.filled(5, card_with(2, [2, 2, 2, 2], [2, 2, 1, 1])))
  expect tab.is_visible("Too early to tell. Color may have faded first, at gaps of 6–13.")
  expect tab.texts(css(".fate")) == ["Held to the end", "May have faded at 6–13", "Held to the end"]
  expect tab.count(css(".feature.first")) == 0
  expect tab.is_visible(
    "Your accuracy was 100% with 0–1 slides in between, and 83% with 14–29. Chance could explain the difference."
  )
  expect tab.has_text(css("#fading .footnote"), "“May have”")

  tab.click("All 5 lessons")
  expect tab.is_visible("Color faded first, at gaps of 6–13.")
  expect tab.texts(css(".fate")) == ["Held to the end", "Faded at 6–13", "Held to the end"]
  expect tab.texts(css(".feature.first h3")) == ["Color"]
  expect tab.is_visible(
    "Your accuracy was 100% with 0–1 slides in between, and fell to 83% with 14–29."
  )
}

test "the note on fading calls it a hint, until each dot rests on six questions" {
  (count, ending) = each(
    (2, "Each dot rests on 4 questions, so take this as a hint. More lessons will sharpen it."),
    (3, "Each dot rests on 6 questions."),
  )

  tab = open_newest(List.filled_by(count, at => card_on(at + 1, 20, 24)))
  tab.click("All {count} lessons")
  expect tab.texts(css("#fading .footnote"))[0].ends_with(ending)
}

test "the owl's comment and its look go by the score" {
  (right, opening, mood) = each(
    (24, "Flawless.", "pleased"),
    (23, "A collector's eye.", "pleased"),
    (21, "A collector's eye.", "pleased"),
    (20, "Sound work", "pleased"),
    (17, "Sound work", "pleased"),
    (16, "Something stuck.", "calm"),
    (14, "Something stuck.", "calm"),
    (13, "A coin might have done as well.", "calm"),
  )

  tab = open_newest([card_on(1, right, 24)])
  expect tab.texts(css(".comment"))[0].starts_with(opening)
  expect tab.count(css(".owl.{mood}")) == 1
}

test "one right in four is a clear fade" {
  tab = open_newest([card_with(2, [2, 2, 2, 2], [2, 2, 0, 1])])
  expect tab.is_visible("Color faded first, at gaps of 6–13.")
  expect tab.texts(css(".feature.first h3")) == ["Color"]
}

test "of two features that faded together, only the clear one is named and highlighted" {
  tab = open_newest([card_with(2, [2, 2, 2, 0], [2, 2, 2, 1])])
  expect tab.is_visible("Outline faded first, at gaps of 14–29.")
  expect tab.texts(css(".feature.first h3")) == ["Outline"]
  expect tab.texts(css(".fate")) == ["Faded at 14–29", "May have faded at 14–29", "Held to the end"]
}

test "a clear fade isn't called the first when another may have come before it" {
  tab = open_newest([card_with(1, [1, 1, 0, 0], [1, 0, 1, 1])])
  expect tab.is_visible("Too early to tell. Color may have faded first, at gaps of 2–5.")
  expect tab.texts(css(".fate")) == ["Faded at 6–13", "May have faded at 2–5", "Held to the end"]
  expect tab.count(css(".feature.first")) == 0
}

test "a pupil who only gets tired has a flat curve, and a timeline that shows why" {
  set_time_limit(120s)
  var pupil = begin_lesson(open_tab("/"))
  tab = pupil.tab
  pupil.sit(12, (_, _) => true)
  pupil.sit(12, (_, _) => false)
  expect tab.texts(css(".large .value")) == ["50%", "50%", "50%", "50%"]
  expect tab.texts(css(".thirds strong")) == ["8 of 8", "4 of 8", "0 of 8"]
  expect tab.has_text(css("#timeline .finding"), "better at the start")

  expect tab.count(css(".slide")) == pupil.slides.size and tab.count(css(".arch")) == 24
  for note in pupil.notes {
    arch = ".arch[d^='M{note.slide - note.gap - 2} '][d$=' {note.slide - 1} 0']"
    expect tab.count(css(arch)) == 1
    expect (tab.count(css(".missed {arch}")) == 0) == note.is_right
  }
}

test "the review lists every pair, with the gap that the pupil counted" {
  set_time_limit(120s)
  pupil = forgetful_pupil()
  tab = pupil.tab
  for page in 0..2 {
    if page > 0 { tab.click("Next page") }
    for row, note in pupil.notes.chunk(page, 12) {
      line = "#review tbody tr:nth-child({row + 1})"
      cells = tab.texts(css("{line} td"))
      expect cells[0] == "{12 * page + row + 1}"
      expect look_at(tab, "{line} td:nth-child(2) .picture") == note.original
      expect look_at(tab, "{line} td:nth-child(3) .picture") == note.cousin
      expect tab.texts(css("{line} td:nth-child(2) i")) == [pupil.names[note.original.words]]
      details = tab.texts(css("{line} .exhibit small"))
      expect note.original.words.contains(details[0]) and not note.cousin.words.contains(details[0])
      expect note.cousin.words.contains(details[1]) and not note.original.words.contains(details[1])
      expect cells[3].lower_ascii() == note.feature and cells[4] == "{note.gap}"
      expect cells[5] == (if note.is_right { "Right" } else { "Missed" })
    }
  }
}

data Row { number: Int, gap: Int, pictures: List<Sight>, mark: Text }

// The rows on this page of "Every question".
fn rows_in(tab: BrowserTab) -> List<Row> {
  List.filled_by(tab.count(css("#review tbody tr")), at => {
    line = "#review tbody tr:nth-child({at + 1})"
    cells = tab.texts(css("{line} td"))
    Row {
      number: cells[0].to_int() else panic("that isn't a number"),
      gap: cells[4].to_int() else panic("that isn't a gap"),
      pictures: [".seen", ".unseen"].map(cell => look_at(tab, "{line} {cell} .picture")),
      mark: cells[5],
    }
  })
}

test "sorting by gap goes back to the first page, and each question keeps its own row" {
  set_time_limit(120s)
  tab = open_newest([card_on(1, 15, 24)])
  var asked = rows_in(tab)
  tab.click("Next page")
  asked += rows_in(tab)
  tab.click(css("th button", text: "Gap"))
  expect tab.is_disabled("Previous page")
  var sorted = rows_in(tab)
  tab.click("Next page")
  sorted += rows_in(tab)
  expect sorted.map(row => row.gap) == asked.map(row => row.gap).sorted()
  expect asked.size == 24 and sorted.sorted_by(row => row.number) == asked
}

// Opens whatever is folded away, using only the keyboard.
fn unfold(tab: BrowserTab, section: Str) {
  if tab.count(css("{section} summary")) == 1 { tab.press_in(css("{section} summary"), "enter") }
}

test "a question's slides, and the score at its exact gap, can be read without a mouse" {
  set_time_limit(120s)
  pupil = forgetful_pupil()
  (tab, note) = (pupil.tab, pupil.notes[0])
  unfold(tab, "#timeline")
  expect tab.has_text(
    css("#timeline"),
    "slide {note.slide - note.gap - 1}, asked on slide {note.slide}",
  )
  unfold(tab, "#forgetting")
  expect tab.has_text(css("#forgetting"), "right at a gap of {note.gap}")
}

test "whatever a tooltip on the card says, the keyboard can bring up in the same section" {
  set_time_limit(120s)
  tab = forgetful_pupil().tab
  var tip_count = 0
  for id in attributes_in(tab, "article", "section", "id") {
    unfold(tab, "#{id}")
    shown = tab.texts(css("#{id}"))[0]
    tips = attributes_in(tab, "#{id}", "[data-tip]", "data-tip")
    expect tips.filter(tip => not shown.contains(tip)) == []
    tip_count += tips.size
  }

  expect tip_count > 0 and tip_count == tab.count(css("[data-tip]"))
}

test "an earlier card can be opened, alone or pooled with the others" {
  tab = tab_with_two_cards()
  expect tab.texts(css(".past strong")) == ["9 of 12", "3 of 12"]
  expect tab.is_visible("The gradebook keeps the newest 50 cards.")
  tab.click(css("strong", text: "3 of 12"))
  expect tab.texts(css(".large .value")) == ["100%", "0%", "0%", "0%"]
  expect tab.is_visible("Every question")
  tab.click("All 2 lessons")
  expect tab.texts(css(".score strong")) == ["12 of 24"]
  expect tab.texts(css(".large .value")) == ["100%", "50%", "50%", "0%"]
  expect not tab.is_visible("Every question")
}

test "an open card still counts once, after another tab has erased it" {
  tab = tab_with_two_cards()
  tab.click(css("strong", text: "3 of 12"))
  store_cards(tab, [card_marked("yyyy")])
  tab.click("All 2 lessons")
  expect tab.texts(css(".score strong")) == ["15 of 24"]
  tab.click("Back to the start")
  expect tab.texts(css(".past strong")) == ["12 of 12"]
}

test "a lesson's card has its date, which a pool of all the lessons doesn't claim" {
  tab = open_newest([card_on(3, 5, 12), card_on(40, 6, 12)])
  expect tab.has_text(css("article > header"), "Feb 9, 2026, 12:00")
  tab.click("All 2 lessons")
  expect not tab.has_text(css("article > header"), "2026")
}

// Outlines have the longest descriptions. This asks about both of each form, by its longest name.
fn wordiest_card() -> Card {
  var card = card_on(1, 18, 36)
  for at, edit answer in card.answers {
    family = all_families()
        .filter(it => it.form == Form.all[at % Form.all.size])
        .max_by(it => latin_name(it).size)
      else panic("each form has families")
    specimen = Specimen {
      ..answer.question.specimen,
      family,
      outline: if at < 15 { :first } else { :second },
    }

    answer.question = Question { ..answer.question, specimen, feature: :outline }
  }

  card
}

test "on a phone, each specimen is beside its cousin, and a question takes at most 150 px" {
  set_time_limit(120s)
  tab = open_newest([wordiest_card()])
  tab.resize(390, 800)
  for page in 0..3 {
    if page > 0 { tab.click("Next page") }
    rows = tab.bounding_boxes(css("#review tbody tr"))
    expect rows.size == 12 and rows.all(row => row.height <= 150)
    pictures = tab.bounding_boxes(css("#review .picture"))
    expect pictures.size == 24
    for pair in pictures.chunks(2) {
      expect 0.0 <= pair[1].x - pair[0].x - pair[0].width < 10 and pair[0].y == pair[1].y
    }

    for box in ["html", "#review .questions"] { expect not tab.overflows_horizontally(css(box)) }
  }
}

test "on paper, each question is still one line of a table" {
  tab = open_newest([card_on(1, 7, 12)])
  tab.resize(720, 1000)
  tab.set_printing(true)
  cells = tab.bounding_boxes(css("#review tbody tr:first-child td"))
  expect cells.size == 6 and cells.all(cell => cell.y == cells[0].y)
}
