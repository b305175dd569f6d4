// The lesson that's under way, and the clock that turns its slides.
import router
import widgets/dialog
import ./archive
import ./rules/cabinet { restocked }
import ./rules/card { card_for, early_card_for }
import ./rules/question { Side }
import ./rules/scheduler { Length, weave }
import ./rules/sitting { Sitting }
import ./screen

const study_time = 3s
const feedback_time = 2s

// Time is counted in ticks, so that a pause adds less than one to a slide's time, and takes none.
const tick = 100ms

pub var length = Length.standard
pub var sitting: Sitting? = none
pub var is_paused = false
var time_on_slide = 0s

pub live study_percent = 100 * @time_on_slide.ms() / study_time.ms()

pub fn choose(chosen: Length) { @length = chosen }

pub action begin() {
  skip if running

  loop {
    archive.read_count_and_families_again()
    planned = weave(@length, new_seed(), archive.recent)
    if restocked(planned, archive.seen, new_seed()) is some(lesson) {
      @sitting = Sitting(lesson)
      screen.close_card()
      screen.open_start()
      @is_paused = false
      return start_slide()
    }

    if not await agrees_to_count_afresh() { return }
    archive.count_afresh()
  }
}

pub fn agrees_to_count_afresh() -> Bool {
  await dialog.confirm(
    "You've been through the whole collection",
    detail: "Too few new specimens are left for this lesson. If you carry on, specimens that you've seen before may now return, and I shall count afresh.",
    accept: "Carry on",
    decline: "Not now",
  )
}

fn new_seed() -> Int { Random.below(1 << 48) }

fn start_slide() {
  @time_on_slide = 0s
  current = @sitting else return
  specimen = current.slide().subject()
  if current.slide() is :study(_) { archive.remember(specimen.family) }
  archive.count(specimen)

  // A cousin is counted as soon as its specimen is shown, so that no other tab uses it meanwhile.
  if current.lesson.feature_tested(specimen) is some(feature) {
    archive.count(specimen.cousin(feature))
  }
}

pub fn pick(side: Side) {
  // Only the last answer makes a card, and only the first time that it's given.
  claim if screen.opened_card != old screen.opened_card {
    old @sitting is some(asked) and asked.awaits_answer() and asked.is_on_last_slide()
  }

  edit current = @sitting else return
  if @is_paused or not current.awaits_answer() { return }

  current.pick(side)

  // The card is written at once, so that leaving during the last feedback doesn't lose it. Its
  // report waits behind the lesson until that ends.
  if card_for(current, Clock.now()) is some(finished) {
    archive.add_card(finished)
    screen.open_card(finished)
  }
}

pub fn finish_early() {
  // The lesson ends as its card is made, so it can't get another.
  claim screen.opened_card == old screen.opened_card or @sitting is none
  claim if screen.opened_card != old screen.opened_card {
    screen.opened_card is some(made)
      and old @sitting is some(ended)
      and early_card_for(ended, made.finished_at) == made
  }

  current = @sitting else return
  finished = early_card_for(current, Clock.now()) else return
  archive.add_card(finished)
  screen.open_card(finished)
  @sitting = none
}

pub fn pause() { @is_paused = true }

pub fn resume() { @is_paused = false }

pub fn leave() { @sitting = none }

// Answers aren't saved until the last one is given, and Back is only an Alt away from the left
// arrow.
task ask_before_losing_answers {
  run while @sitting is some(current)
    and not current.answers.is_empty()
    and not current.has_last_answer()

  await router.ask_before_leaving("If you leave, this lesson gets no report card.")
}

// A slide that went by unseen would still be counted in a gap, and could still be asked about.
task pause_when_hidden {
  loop {
    await Window.wait_for(["visibilitychange"])
    if not Window.is_visible() { pause() }
  }
}

task run_clock {
  run while not @is_paused and @sitting is some(current) and not current.awaits_answer()

  loop {
    await sleep(tick)
    pass_time()
  }
}

fn pass_time() {
  current = @sitting else return
  limit = if current.slide() is :study(_) { study_time } else { feedback_time }
  if @time_on_slide + tick < limit { @time_on_slide += tick } else { turn_slide() }
}

fn turn_slide() {
  archive.read_count_and_families_again()
  (recent, seen) = (archive.recent, archive.seen)
  edit current = @sitting else return
  if current.is_on_last_slide() {
    @sitting = none
  } else if not current.advance(recent, seen, new_seed()) {
    return interrupt()
  }

  start_slide()
}

// Another tab has taken the last specimens since this lesson began.
action interrupt() {
  skip if running

  pause()
  if await agrees_to_count_afresh() {
    archive.count_afresh()
    resume()
  }
}
