import test_tabs { BrowserTab, css, open_tab, wait }
import ../testing/pupil { begin_lesson }

with test_tabs

const telling_attributes: List<Text> = [
  "class", "style", "id", "title", "data-tip", "tabindex", "autofocus", "disabled", "hidden",
  "aria-label", "aria-description", "aria-disabled", "aria-pressed", "aria-current",
]

// The attributes of an element and of everything in it, apart from the specimens' pictures.
fn markup_of(tab: BrowserTab, element: Str) -> Text {
  if tab.count(css("{element}.picture")) == 1 { return "" }

  values = telling_attributes.map(name => tab.attribute(css(element), name) else "")
  children = List.filled_by(tab.count(css("{element} > *")), at => {
    markup_of(tab, "{element} > :nth-child({at + 1})")
  })

  "<{values.join("|")}{children.join("")}>"
}

test "every open question looks the same, wherever its answer is and whatever its feature" {
  set_time_limit(120s)
  var pupil = begin_lesson(open_tab("/")), looks = Set<Text>(), sides = Set<Text>()
  tab = pupil.tab
  for number in 0..12 {
    pupil.study_until_asked()
    side = pupil.decide((_, _) => true)
    sides.add(side)
    pair = pupil.slides[pupil.slides.size - 1]
    expect tab.screen().lines() == [
      "at /",
      "Slide {pupil.slides.size} ({number} of 24 questions answered) [Pause]",
      "Quiz! Which one did I show you?",
      "The other is only a close cousin.",
      "[{pair[0].words} This one ←: This one←] [{pair[1].words} This one →: This one→]",
    ]

    parts = [".teacher", ".stage", ".pips > :nth-child({number + 1})"]
    looks.add(parts.map(part => markup_of(tab, part)).join(""))
    expect tab.is_focused(css(".classroom"))
    tab.click(css(".choice.{side}"))
    wait(2s)
  }

  expect sides.size == 2 and Set.of(pupil.notes.map(note => note.feature)).size == 3
  expect looks.size == 1
}

test "the pick reveals which of the pair is which" {
  is_right = each(true, false)
  var pupil = begin_lesson(open_tab("/"))
  tab = pupil.tab
  pupil.study_until_asked()
  side = pupil.decide((_, _) => is_right)
  expect tab.count(css(".original, .cousin, .picked")) == 0
  tab.click(css(".choice.{side}"))
  expect tab.texts(css(".original .label")) == ["The one you saw"]
  expect tab.texts(css(".cousin .label")) == ["Its cousin"]
  expect tab.name_of(css(".original .picture")) == pupil.notes[0].original.words
  expect tab.count(css(".picked")) == 1 and tab.count(css(".picked.{side}")) == 1
  expect (tab.count(css(".picked.original")) == 1) == is_right
}

test "a pair is painted differently just when it differs in color" {
  set_time_limit(120s)
  var pupil = begin_lesson(open_tab("/"))
  for number in 0..12 {
    pupil.answer((_, _) => true)
    paints = ["left", "right"].map(side => pupil.tab.attribute(css(".{side} .picture"), "style"))
    expect (paints[0] != paints[1]) == (pupil.notes[number].feature == "color")
    wait(2s)
  }
}
