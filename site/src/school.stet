// The page's state: the lesson that's under way, and the clock that turns its slides.
import ./rules/question { Side }
import ./rules/scheduler { Length, weave }
import ./rules/sitting { Sitting }

const study_time = 3s
const feedback_time = 2s

// Time is counted in ticks, so that a pause neither adds to a slide's time nor takes from it.
const tick = 100ms

pub var length = Length.standard
pub var sitting: Sitting? = none
var time_on_slide = 0s

pub live study_percent = 100 * @time_on_slide.ms() / study_time.ms()

pub fn begin() {
  @sitting = Sitting(weave(@length, Random.below(1 << 48)))
  @time_on_slide = 0s
}

pub fn pick(side: Side) {
  if edit @sitting is some(sitting) { sitting.pick(side) }
}

task run_clock {
  run while @sitting is some(current) and not current.awaits_answer()

  loop {
    await sleep(tick)
    pass_time()
  }
}

fn pass_time() {
  edit current = @sitting else return
  @time_on_slide += tick
  limit = if current.slide() is :study(_) { study_time } else { feedback_time }
  if @time_on_slide < limit { return }

  @time_on_slide = 0s
  if current.is_on_last_slide() { @sitting = none } else { current.advance() }
}
