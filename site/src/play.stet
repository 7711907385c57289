// The autumn that's being played, and the clock that moves it on.
import ./art/scene { Scenery }
import ./hills
import ./rules/autumn { Autumn, Pass }
import ./rules/button { Button, Holder, Millis }
import ./rules/calendar { end_of }
import ./sound

const ticks_per_second = 20.0

// The days go this much faster on request, or once she's all white and there's nothing to decide.
const hurry = 2.5

pub type Phase = ready | playing | paused | over

pub var autumn = Autumn(hills.seed)
pub var scenery = Scenery(@autumn.season)
pub var phase = Phase.ready
pub var is_hurrying = false

// How far the clock has got toward the next tick.
pub var part_tick = 0.0

// The game's clock stands still while a hawk's view is on show.
var seconds_of_view = 0.0
pub live pass_on_show: Pass? = if @seconds_of_view > 0.0 { @autumn.passes.last() } else { none }

var button = Button()
pub live is_molting = @button.is_molting()

fn millis(time_stamp: F64) -> Millis { time_stamp.to_int_clamped(0) }

pub fn hold(holder: Holder, time_stamp: F64) {
  if @phase != :playing { return }
  now = millis(time_stamp)
  if @pass_on_show is none {
    @button.press(holder, now)
  } else {
    @button.press_during_view(holder, now)
  }
}

pub fn release(holder: Holder, time_stamp: F64) { @button.release(holder, millis(time_stamp)) }
pub fn release_keys() { @button.release_keys() }

pub fn click(is_bare: Bool, time_stamp: F64) {
  if @phase == :playing and @pass_on_show is none { @button.click(is_bare, millis(time_stamp)) }
}

// The molt can't be undone, so no press or waiting tap lasts from one phase into another.
fn enter(next: Phase) {
  @phase = next
  @button = Button()
}

// Begins a new autumn with a new hare.
pub fn start_over() {
  @autumn = Autumn(hills.seed)
  @part_tick = 0.0
  @seconds_of_view = 0.0
  @is_hurrying = false
  enter(:ready)
}

task follow_address {
  restart on hills.seed

  if hills.seed == @autumn.season.seed { return }
  start_over()
  @scenery = Scenery(@autumn.season)
}

pub fn resume() {
  if @phase is :ready | :paused { enter(:playing) }
}

pub fn pause() {
  if @phase == :playing { enter(:paused) }
}

pub fn toggle_pause() {
  if @phase == :paused { resume() } else { pause() }
}

pub fn toggle_hurry() { @is_hurrying = not @is_hurrying }

pub fn end_view() {
  @seconds_of_view = 0.0
  @button.end_view()
}

// A key that's let go in another window is never reported.
task pause_when_left {
  loop {
    await Window.wait_for(["blur"])
    pause()
  }
}

task keep_time {
  run while @phase == :playing

  var last_frame = await Window.next_frame()
  loop {
    now = await Window.next_frame()

    // A hidden tab gets no frames, so a long gap counts as a short one.
    advance(min(now - last_frame, 250.0) / 1000.0)
    last_frame = now
  }
}

fn advance(seconds: F64) {
  if @seconds_of_view > 0.0 {
    @seconds_of_view -= seconds
    if @seconds_of_view <= 0.0 { end_view() }
  } else if @autumn.is_over() {
    hills.record(@autumn)
    enter(:over)
  } else {
    pace = if @is_hurrying or @autumn.coat.is_all_white() { hurry } else { 1.0 }
    run_ticks(seconds * ticks_per_second * pace)
  }
}

fn run_ticks(ticks: F64) {
  @part_tick += ticks
  while @part_tick >= 1.0 {
    @part_tick -= 1.0
    run_tick()
  }
}

fn run_tick() {
  next_patch = @autumn.coat.white_count()
  @button.step(edit @autumn)
  if @autumn.coat.white_count() > next_patch { sound.patch_turned(next_patch) }
  if @autumn.passes.last() is some(pass) and end_of(pass.rest) == @autumn.tick { show_view(pass) }
}

// The rest of the frame's time is dropped, so that a slow screen can't skip past a hawk.
fn show_view(pass: Pass) {
  @part_tick = 0.0
  @seconds_of_view = if pass.sight.verdict() == :unseen { 3.0 } else { 4.5 }
  sound.hawk_passed(pass.sight.verdict())
}
