// The clock, which turns real time into the game's ticks, and times each hawk's view.
import ./play
import ./rules/autumn { Pass }
import ./rules/presses { Millis }
import ./sound

const ticks_per_second = 20.0

// The days go this much faster on request, or once she's all white and there's nothing to decide.
const faster_pace = 2.5

pub var is_faster = false

// How far the clock has got toward the next tick.
pub var part_tick = 0.0

// How much longer the hawk's view will be on show.
var seconds_of_view = 0.0

// The real time of the latest frame of play, by the same clock as an event's.
pub var frame_time: Millis = 0

pub fn toggle_faster() { @is_faster = not @is_faster }

// Starting over leads to the welcome, and the hillside can change while that's showing.
task reset_for_new_autumn {
  run while play.phase == :ready
  restart on play.autumn.season.seed

  @part_tick = 0.0
  @is_faster = false
}

task keep_time {
  run while play.phase == :playing

  var last_frame = await Window.next_frame()
  loop {
    now = await Window.next_frame()
    @frame_time = play.millis(now)

    // A hidden tab gets no frames, so a long gap counts as a short one.
    advance(min(now - last_frame, 250.0) / 1000.0)
    last_frame = now
  }
}

fn advance(seconds: F64) {
  if play.pass_on_show is not none {
    @seconds_of_view -= seconds
    if @seconds_of_view <= 0.0 { play.end_view() }
  } else if play.autumn.is_over() {
    play.finish()
  } else {
    pace = if @is_faster or play.autumn.coat.is_all_white() { faster_pace } else { 1.0 }
    run_ticks(seconds * ticks_per_second * pace)
  }
}

fn run_ticks(ticks: F64) {
  @part_tick += ticks
  while @part_tick >= 1.0 {
    @part_tick -= 1.0
    run_tick()
  }
}

fn run_tick() {
  next_patch = play.autumn.coat.white_count()
  play.step()
  if play.autumn.coat.white_count() > next_patch { sound.patch_turned(next_patch) }
  if play.pass_on_show is some(pass) { show_view(pass) }
}

// The rest of the frame's time is dropped, so that a slow screen can't skip past a hawk.
fn show_view(pass: Pass) {
  @part_tick = 0.0
  @seconds_of_view = if pass.sight.verdict() == :unseen { 3.0 } else { 4.5 }
  sound.hawk_passed(pass.sight.verdict())
}
