// A pupil for the page's tests, who knows nothing but what has been on the screen.
import test_tabs { BrowserTab, css, open_tab, wait }

// What the pupil made of one question. Slides are numbered from 1, as they are on the page.
pub data Note { slide: Int, gap: Int, feature: Text, original: Text, cousin: Text, is_right: Bool }

// `slides` has the descriptions of the pictures on each slide so far.
pub data Pupil { tab: BrowserTab, slides: List<List<Text>> = [], notes: List<Note> = [] }

pub fn Pupil.study_until_asked(edit self) {
  while @tab.count(css(".study")) == 1 {
    expect @tab.texts(css("h1")) == ["Slide {@slides.size + 1}"]
    @slides.push([@tab.name_of(css(".study .picture"))])
    wait(3s)
  }
}

// Returns the side to pick. `knows` says whether to get it right, given the gap and the feature.
pub fn Pupil.decide(edit self, knows: fn(Int, Str) -> Bool) -> Text {
  (left, right) = (@tab.name_of(css(".left .picture")), @tab.name_of(css(".right .picture")))
  is_on_left = @slides.any(shown => shown.has(left))
  (original, cousin) = if is_on_left { (left, right) } else { (right, left) }

  // One of the pair has been on just one slide, by itself, and the other has been on none.
  expect @slides.filter(shown => shown.has(original) or shown.has(cousin)) == [[original]]
  studied = @slides.find_where(shown => shown.has(original)) else panic("it was just found")
  gap = @slides[studied + 1..].size
  feature = difference(original, cousin)
  is_right = knows(gap, feature)
  @slides.push([left, right])
  @notes.push(Note { slide: @slides.size, gap, feature, original, cousin, is_right })
  if is_on_left == is_right { "left" } else { "right" }
}

fn difference(original: Str, cousin: Str) -> Text {
  (ours, theirs) = (original.split(',').list(), cousin.split(',').list())
  changed = [0, 1, 2].filter(at => ours[at] != theirs[at])
  expect changed.size == 1
  ["outline", "color", "markings"][changed[0]]
}

// Answers the next question, and stops while its feedback is showing.
pub fn Pupil.answer(edit self, knows: fn(Int, Str) -> Bool) {
  @study_until_asked()
  side = @decide(knows)
  @tab.click(css(".choice.{side}"))
}

pub fn Pupil.sit(edit self, questions: Int, knows: fn(Int, Str) -> Bool) {
  for _ in 0..questions {
    @answer(knows)
    wait(2s)
  }
}

pub fn begin() -> Pupil {
  tab = open_tab("/")
  tab.click("Begin the lesson")
  Pupil { tab }
}
