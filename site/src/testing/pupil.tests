// A pupil for the page's tests, who knows nothing but what has been on the screen.
import test_tabs { BrowserTab, css, wait }
import ./steps { attribute_of }

// What the pupil takes in of one picture: its description, and how its first body is drawn.
pub data Sight { words: Text, contour: Text, paint: Text, markings: Text }

pub fn look_at(tab: BrowserTab, picture: Str) -> Sight {
  Sight {
    words: tab.name_of(css(picture)),
    contour: attribute_of(tab, "{picture} path:nth-child(1 of .ink-coat)", "d"),
    paint: attribute_of(tab, picture, "style"),
    markings: attribute_of(tab, "{picture} path:nth-child(1 of .ink-markings)", "d"),
  }
}

// Either the words or the drawing would be enough to remind a player.
fn Sight.recalls(self, other: Sight) -> Bool {
  @words == other.words or Sight { ..self, words: other.words } == other
}

// What the pupil made of one question. Slides are numbered from 1, as they are on the page.
pub data Note {
  slide: Int,
  gap: Int,
  feature: Text,
  original: Sight,
  cousin: Sight,
  is_right: Bool,
}

// `slides` has the pictures on each slide so far, and `names` has the caption for each description.
pub data Pupil {
  tab: BrowserTab,
  slides: List<List<Sight>> = [],
  notes: List<Note> = [],
  names: Map<Text, Text> = Map(),
}

pub fn Pupil.study_until_asked(edit self) {
  while @tab.count(css(".study")) == 1 {
    expect @tab.texts(css("h1")) == ["Slide {@slides.size + 1}"]
    sight = look_at(@tab, ".study .picture")
    @names[sight.words] = @tab.texts(css(".study figcaption"))[0]
    @slides.push([sight])
    wait(3s)
  }
}

// Returns the side to pick. `knows` says whether to get it right, given the gap and the feature.
pub fn Pupil.decide(edit self, knows: fn(Int, Str) -> Bool) -> Text {
  (left, right) = (look_at(@tab, ".left .picture"), look_at(@tab, ".right .picture"))
  is_on_left = @slides.any(shown => shown.has(left))
  (original, cousin) = if is_on_left { (left, right) } else { (right, left) }

  // One of the pair has been on just one slide, by itself, and the other has been on none.
  alike = @slides.filter(shown => shown.any(seen => seen.recalls(original) or seen.recalls(cousin)))
  expect alike == [[original]]
  studied = @slides.find_where(shown => shown.has(original)) else panic("it was just found")
  gap = @slides[studied + 1..].size
  feature = difference(original, cousin)
  is_right = knows(gap, feature)
  @slides.push([left, right])
  @notes.push(Note { slide: @slides.size, gap, feature, original, cousin, is_right })
  if is_on_left == is_right { "left" } else { "right" }
}

pub fn difference(original: Sight, cousin: Sight) -> Text {
  (ours, theirs) = (original.words.split(',').list(), cousin.words.split(',').list())
  changed = [0, 1, 2].filter(at => ours[at] != theirs[at])
  expect changed.size == 1
  feature = ["outline", "color", "markings"][changed[0]]

  // The drawings differ as the words do. Markings follow the body, so they move with its outline.
  expect (original.contour != cousin.contour) == (feature == "outline")
  expect (original.paint != cousin.paint) == (feature == "color")
  expect (original.markings != cousin.markings) == (feature != "color")
  feature
}

// Answers the next question, and stops while its feedback is showing.
pub fn Pupil.answer(edit self, knows: fn(Int, Str) -> Bool) {
  @study_until_asked()
  side = @decide(knows)
  @tab.click(css(".choice.{side}"))
}

pub fn Pupil.sit(edit self, questions: Int, knows: fn(Int, Str) -> Bool) {
  for _ in 0..questions {
    @answer(knows)
    wait(2s)
  }
}

// Gives this many answers, missing every fourth, and stops during the last one's feedback.
pub fn Pupil.give(edit self, count: Int) {
  for number in 1..=count {
    if not @notes.is_empty() { wait(2s) }
    @answer((_, _) => number % 4 != 0)
  }
}

// Begins a lesson from the first screen. Without `questions`, its length is left as it was.
pub fn begin_lesson(tab: BrowserTab, questions: Int? = none) -> ignorable Pupil {
  if questions is some(count) { tab.click(css("strong", text: "{count} questions")) }
  tab.click("Begin the lesson")
  Pupil { tab }
}
