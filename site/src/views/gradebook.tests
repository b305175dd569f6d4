import test_tabs { css, open_tab }
import ../rules/samples { card_on, run_of_cards }
import ../testing/steps {
  attributes_in, dates_in, days_in, gradebook_with, open_row, says_unreadable, scores_in, tick,
}
import ../testing/stored { store_cards }

with test_tabs

test "a newcomer can open the gradebook, which says that it's empty" {
  tab = open_tab("/")
  expect not tab.is_visible("Erase them")
  tab.click("Open the gradebook")
  expect tab.is_visible("There are no cards yet.")
  expect tab.is_visible("Take four lessons to see a trend.")
  tab.click("Back to the start")
  expect tab.is_visible("Begin the lesson")
}

test "the first screen has the newest six cards, and the gradebook has all, however they're saved" {
  days = [3, 8, 1, 5, 2, 7, 4, 6]
  tab = gradebook_with(days.map(day => card_on(day, day, 12)))
  expect scores_in(tab) == [8, 7, 6, 5, 4, 3, 2, 1].map(day => "{day} of 12")
  expect days_in(dates_in(tab)) == [8, 7, 6, 5, 4, 3, 2, 1].map(day => "Jan {day}")
  tab.click("Back to the start")
  expect tab.texts(css(".past strong")) == [8, 7, 6, 5, 4, 3].map(day => "{day} of 12")
}

test "any card opens, and leads back to the gradebook, unless a lesson has come between" {
  tab = gradebook_with([1, 2, 3, 4, 5, 6, 7].map(day => card_on(day, day, 12)))
  open_row(tab, 7)
  expect tab.texts(css(".score strong")) == ["1 of 12"] and tab.is_visible("All 7 lessons")
  tab.click("Back to the gradebook")
  open_row(tab, 2)
  expect tab.texts(css(".score strong")) == ["6 of 12"]
  tab.click("Take another lesson")
  tab.click("Pause")
  tab.click("Leave the lesson")
  expect tab.is_visible("Begin the lesson")
}

test "the gradebook lists the cards that can be read, and says that one couldn't be" {
  tab = gradebook_with([card_on(1, 5, 12)])
  expect not says_unreadable(tab)
  tab.store(:local, "gradebook", `{"cards":[{"fin,` + json.encode(card_on(2, 7, 12)) + `]}`)
  expect scores_in(tab) == ["7 of 12"] and says_unreadable(tab)
}

// Each pair is a card's right answers and its questions, oldest first.
fn cards_with(scores: [(Int, Int)]) -> List<Card> {
  List.filled_by(scores.size, at => card_on(at + 1, scores[at].0, scores[at].1))
}

test "four cards have four dots with their bars, and a trend, and three have no trend" {
  cards = cards_with([(14, 24), (16, 24), (20, 24), (22, 24)])
  tab = gradebook_with(cards)
  expect tab.texts(css("#trend .value")) == ["58%", "67%", "83%", "92%"]
  expect attributes_in(tab, "#trend", ".point", "cy") == ["41.7%", "33.3%", "16.7%", "8.3%"]
  for (mark, name) in [(".point", "cx"), (".range", "x1")] {
    expect attributes_in(tab, "#trend", mark, name) == ["12.5%", "37.5%", "62.5%", "87.5%"]
  }

  // These are the ends of Wilson's intervals, measured from the top.
  expect attributes_in(tab, "#trend", ".range", "y1") == ["54.7%", "46.4%", "28.5%", "18.5%"]
  expect attributes_in(tab, "#trend", ".range", "y2") == ["29.7%", "22.4%", "9.1%", "3.5%"]
  expect tab.texts(css("#trend .finding"))
    == ["Your accuracy was 63% in your earlier 2 lessons, and rose to 88% in your later 2."]

  store_cards(tab, cards[..3])
  expect tab.count(css("#trend .point")) == 3
  expect tab.texts(css("#trend .finding")) == ["Take four lessons to see a trend."]
}

test "up to eight dots have their percentages above them, and nine only have their figures" {
  cards = cards_with(List.filled_by(9, at => (at + 1, 12)))
  tab = gradebook_with(cards[..8])
  expect tab.texts(css("#trend .value")) == ["8%", "17%", "25%", "33%", "42%", "50%", "58%", "67%"]
  for (label, dot) in [("x", "cx"), ("y", "cy")] {
    expect attributes_in(tab, "#trend", ".value", label)
      == attributes_in(tab, "#trend", ".point", dot)
  }

  expect attributes_in(tab, "#trend", ".value", "dy") == List<Text>.filled(8, "-15")

  store_cards(tab, cards)
  expect tab.count(css("#trend .point")) == 9 and tab.count(css("#trend .value")) == 0
  tab.click(css("summary", text: "The figures for each lesson"))
  expect tab.texts(css("#trend li")).size == 9
}

fn five_cards() -> List<Card> {
  cards_with([(10, 12), (24, 36), (0, 24), (18, 24), (20, 24)])
}

test "the trend counts answers and not cards, and leaves out the middle one of five" {
  expect gradebook_with(five_cards()).texts(css("#trend .finding")) == [
    "Your accuracy was 71% in your earlier 2 lessons, and 79% in your later 2. Chance could explain the difference.",
  ]
}

test "the trend can fall, or stay level" {
  (later, ending) = each((6, "fell to 50%"), (10, "was also 83%"))
  tab = gradebook_with(cards_with(List.filled(3, (10, 12)) + List.filled(3, (later, 12))))
  expect tab.texts(css("#trend .finding"))
    == ["Your accuracy was 83% in your earlier 3 lessons, and {ending} in your later 3."]
}

test "the keyboard can bring up each dot's figures" {
  tab = gradebook_with(five_cards())
  tab.press_in(css("#trend summary"), "enter")
  figures = tab.texts(css("#trend li"))
  expect figures == attributes_in(tab, "#trend", "[data-tip]", "data-tip")
  expect days_in(figures) == [
    "10 of 12 right (83%) on Jan 1", "24 of 36 right (67%) on Jan 2", "0 of 24 right (0%) on Jan 3",
    "18 of 24 right (75%) on Jan 4", "20 of 24 right (83%) on Jan 5",
  ]
}

test "ticked cards are pooled without the others, and a removed one is gone for good" {
  tab = gradebook_with(five_cards())

  // Opening a card puts its specimens in the count, and their families on the list.
  open_row(tab, 3)
  tab.click("Back to the gradebook")
  records = ["seen", "recent"].map(key => tab.stored(:local, key))
  expect records.all(record => record is not none)

  tick(tab, [1])
  expect tab.is_disabled("Pool these")
  tick(tab, [2])
  expect tab.is_enabled("Pool these")
  tick(tab, [4, 5])
  tab.click("Pool these")
  expect tab.texts(css(".score strong")) == ["72 of 96"] and tab.is_visible("Pooled from 4 lessons")
  expect tab.is_visible("What faded first") and not tab.is_visible("Every question")
  tab.click("Back to the gradebook")

  expect tab.is_disabled("Remove these")
  tick(tab, [3])
  tab.click("Remove these")
  expect tab.is_visible("Remove 1 report card?")
  tab.click("Cancel")
  expect scores_in(tab).size == 5
  tab.click("Remove these")
  tab.click("Remove")
  tab.reload()
  tab.click("Open the gradebook")
  expect scores_in(tab) == ["20 of 24", "18 of 24", "24 of 36", "10 of 12"]
  expect ["seen", "recent"].map(key => tab.stored(:local, key)) == records
  open_row(tab, each(1..=4))
  tab.click("All 4 lessons")
  expect tab.texts(css(".score strong")) == ["72 of 96"]
}

test "a tick stays with its card when another tab adds one, and goes when that removes it" {
  cards = five_cards()
  tab = gradebook_with(cards)
  tick(tab, [1, 3, 5])
  store_cards(tab, cards[1..].list() + [card_on(6, 7, 12)])
  expect tab.is_visible("2 ticked")
  tab.click("Pool these")
  expect tab.texts(css(".score strong")) == ["20 of 48"] and tab.is_visible("Pooled from 2 lessons")
}

test "removing a card spares its twin in time, and one that another tab saves meanwhile" {
  cards = [card_on(1, 3, 12), card_on(1, 4, 12)]
  tab = gradebook_with(cards)
  tick(tab, [1])
  tab.click("Remove these")
  store_cards(tab, [card_on(2, 5, 12)] + cards)
  tab.click("Remove")
  expect scores_in(tab) == ["5 of 12", "4 of 12"] and tab.is_visible("0 ticked")
}

test "a full gradebook fits a phone, and so do its pool and its cards" {
  set_time_limit(120s)
  tab = gradebook_with(run_of_cards(50, first: card_on(1, 36, 36)))
  tab.resize(each(390, 320), 700)
  tab.click(css("#trend summary"))
  expect scores_in(tab).size == 50 and tab.count(css("#trend .point")) == 50
  for box in ["html", ".lessons"] { expect not tab.overflows_horizontally(css(box)) }
  tick(tab, [49, 50])
  expect tab.bounding_box("Pool these").y >= 0
  tab.click("Pool these")
  expect not tab.overflows_horizontally(css("html"))
  expect tab.bounding_box("Back to the gradebook").y >= 0
  tab.click("Back to the gradebook")
  open_row(tab, 50)
  expect not tab.overflows_horizontally(css("html"))
}

// Five cards of 24, whose only misses are at gaps of 14–29, where each feature has ten questions.
fn cards_missing(outline: Int, color: Int, markings: Int) -> List<Card> {
  var cards = cards_with(List.filled(5, (24, 24))), misses = [outline, color, markings]
  for edit card in cards {
    for edit answer in card.answers {
      edit left = misses[Int(answer.question.feature)]
      if answer.question.gap < 14 or left == 0 { continue }
      answer.picked = if answer.picked == :left { :right } else { :left }
      left -= 1
    }
  }

  cards
}

test "a pool doesn't say that nothing faded, below a curve that fell" {
  (cards, score, ending, fading) = each(
    (
      cards_missing(2, 2, 2),
      "114 of 120",
      "fell to 80% with 14–29.",
      "Your accuracy fell, but outline, color and markings each still scored 75% or more at gaps of 14–29.",
    ),
    (
      cards_missing(0, 1, 0),
      "119 of 120",
      "97% with 14–29. Chance could explain the difference.",
      "Nothing faded. Outline, color and markings all held.",
    ),
    (
      cards_missing(2, 3, 2),
      "113 of 120",
      "fell to 77% with 14–29.",
      "Too early to tell. Color may have faded first, at gaps of 14–29.",
    ),
  )

  tab = gradebook_with(cards)
  tick(tab, [1, 2, 3, 4, 5])
  tab.click("Pool these")
  expect tab.texts(css(".score strong")) == [score]
  expect tab.texts(css("#forgetting .finding"))
    == ["Your accuracy was 100% with 0–1 slides in between, and {ending}"]
  expect tab.texts(css("#fading .finding")) == [fading]
  expect tab.count(css(".feature")) == 3 and tab.count(css(".feature.first")) == 0
}
