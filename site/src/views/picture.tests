import test_tabs { BrowserTab, css, open_tab, wait }
import ../art/drawing { Drawing, Ink }
import ../rules/specimen { Family, Form, Hue, Pattern, Variety }
import ../testing/pupil { begin_lesson }
import ../testing/steps { attribute_of }
import ../words/names { latin_name }

with test_tabs

// Finds the specimen that has this description, one feature at a time.
fn described_as(words: Str) -> Specimen {
  family = Family { form: :coil, hue: :red, pattern: :spots }
  var found = Specimen { family, outline: :first, color: :first, markings: :first }
  for variety in Variety.all {
    for form in Form.all {
      tried = Specimen { ..found, family: Family { ..found.family, form }, outline: variety }
      if part(describe(tried), 0) == part(words, 0) { found = tried }
    }

    for hue in Hue.all {
      tried = Specimen { ..found, family: Family { ..found.family, hue }, color: variety }
      if part(describe(tried), 1) == part(words, 1) { found = tried }
    }

    for pattern in Pattern.all {
      tried = Specimen { ..found, family: Family { ..found.family, pattern }, markings: variety }
      if part(describe(tried), 2) == part(words, 2) { found = tried }
    }
  }

  expect describe(found) == words
  found
}

fn part(words: Str, at: Int) -> Text { words.split(',').list()[at] }

// The page's sines can differ from the test's in their last digits.
fn expect_numbers(text: Str, expected: [F64]) {
  numbers = text.replace("(", " ").replace(")", " ").words().list().filter_map(it => it.to_float())
  expect numbers.size == expected.size
  for at, number in numbers { expect number.is_near(expected[at], 0.001) }
}

fn expect_drawn_as_described(tab: BrowserTab, holder: Str) {
  picture = "{holder} .picture"
  specimen = described_as(tab.name_of(css(picture)))
  Drawing { layers, center, reach, tilt } = draw(specimen)
  hue = specimen.family.hue
  expect attribute_of(tab, picture, "style")
    == "--coat: {coat_color(hue, specimen.color)}; --markings: {markings_color(hue)};"
  expect_numbers(attribute_of(tab, picture, "viewBox"), [-reach, -reach, 2 * reach, 2 * reach])
  expect_numbers(attribute_of(tab, "{picture} g", "transform"), [F64(tilt), -center.x, -center.y])
  expect tab.count(css("{picture} path")) == layers.size
  for index, layer in layers {
    path = "{picture} g > .ink-{layer.ink.name}:nth-child({index + 1})"
    expect attribute_of(tab, path, "d") == layer.path
  }
}

test "each picture in a lesson is its specimen's drawing, layer for layer" {
  set_time_limit(120s)
  tab = begin_lesson(open_tab("/")).tab
  while tab.name_of(css(".pips")) != "6 of 24 questions answered" {
    if tab.count(css(".study")) == 1 {
      expect_drawn_as_described(tab, ".study")
      studied = described_as(tab.name_of(css(".study .picture")))
      expect tab.texts(css(".study")) == [latin_name(studied.family)]
      wait(3s)
    } else {
      for side in [".left", ".right"] { expect_drawn_as_described(tab, side) }
      tab.press("left")
      wait(2s)
    }
  }
}

// No test can see a pixel, so this reads the rules that put the paints on the paths.
const styles: Str = embed "picture.css"

test "every ink has a style, and the coat and the markings take the specimen's own paints" {
  for ink in Ink.all { expect styles.contains(".ink-{ink.name} \{") }
  expect styles.contains(".ink-coat \{ fill: var(--coat);")
  expect styles.contains(".ink-markings \{ fill: var(--markings); fill-rule: evenodd;")
}
