// The autumn that's being played, and the clock that moves it on.
import browser
import ./art/picture
import ./art/scene { Scenery }
import ./hills
import ./rules/autumn { Pass }
import ./rules/coat { WhiteCount }
import ./rules/game { Game }
import ./rules/presses { Holder, Millis }
import ./sound

const ticks_per_second = 20.0

// The days go this much faster on request, or once she's all white and there's nothing to decide.
const faster_pace = 2.5

// This is changed only by its methods, which are what the game's claims are about.
var game = Game(hills.seed)
pub live autumn = @game.autumn
pub live phase = @game.phase
pub live pass_on_show = @game.pass_on_show()
pub live is_molting = @game.is_molting()
pub live waiting = @game.waiting()
pub live aim = @game.aim

// The real time of the latest frame of play, by the same clock as an event's.
var frame_time: Millis = 0
pub live can_take_back = @game.can_take_back(@frame_time)

// This is made anew when a canvas has been wiped, so whatever is painted from it has to follow it.
pub var scenery: Scenery? = none
pub var is_faster = false

// How far the clock has got toward the next tick.
pub var part_tick = 0.0

// How much longer the hawk's view will be on show.
var seconds_of_view = 0.0

// The browser gives the times of events and frames as floats.
pub fn millis(time_stamp: F64) -> Millis { time_stamp.to_int_clamped(0) }

pub fn press(holder: Holder, now: Millis) { @game.press(holder, now) }
pub fn release(holder: Holder, now: Millis) { @game.release(holder, now) }
pub fn release_keys() { @game.release_keys() }
pub fn click(is_bare: Bool, now: Millis) { @game.click(is_bare, now) }
pub fn take_back(now: Millis) { @game.take_back(now) }

pub fn aim_for(white: WhiteCount) { @game.aim_for(white) }
pub fn clear_aim() { @game.clear_aim() }

pub fn start_over() {
  @game.start_over(hills.seed)
  @part_tick = 0.0
  @is_faster = false
}

task follow_address {
  restart on hills.seed

  if hills.seed != @autumn.season.seed { start_over() }
}

task paint_scenery {
  restart on @autumn.season.seed, picture.wipes

  // Dozens of canvases come back at once, and one new scenery does for them all.
  if picture.wipes > 0 { _ = await Window.next_frame() }
  @scenery = Scenery(@autumn.season)
}

pub fn resume() { @game.resume() }
pub fn pause() { @game.pause() }

pub fn toggle_pause() {
  if @phase == :paused { resume() } else { pause() }
}

pub fn toggle_faster() { @is_faster = not @is_faster }

pub fn end_view() { @game.end_view() }

task keep_time {
  run while @phase == :playing

  var last_frame = await Window.next_frame()
  loop {
    now = await Window.next_frame()
    @frame_time = millis(now)

    // A hidden tab gets no frames, so a long gap counts as a short one.
    advance(min(now - last_frame, 250.0) / 1000.0)
    last_frame = now
  }
}

fn advance(seconds: F64) {
  if @pass_on_show is not none {
    @seconds_of_view -= seconds
    if @seconds_of_view <= 0.0 { end_view() }
  } else if @autumn.is_over() {
    hills.record(@autumn)
    @game.finish()
  } else {
    pace = if @is_faster or @autumn.coat.is_all_white() { faster_pace } else { 1.0 }
    run_ticks(seconds * ticks_per_second * pace)
  }
}

fn run_ticks(ticks: F64) {
  @part_tick += ticks
  while @part_tick >= 1.0 {
    @part_tick -= 1.0
    run_tick()
  }
}

fn run_tick() {
  next_patch = @autumn.coat.white_count()
  @game.step()
  if @autumn.coat.white_count() > next_patch { sound.patch_turned(next_patch) }
  if @pass_on_show is some(pass) { show_view(pass) }
}

// The rest of the frame's time is dropped, so that a slow screen can't skip past a hawk.
fn show_view(pass: Pass) {
  @part_tick = 0.0
  @seconds_of_view = if pass.sight.verdict() == :unseen { 3.0 } else { 4.5 }
  sound.hawk_passed(pass.sight.verdict())
}
