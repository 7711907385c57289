// The game that's being played. The controls and the clock change it through the functions here.
import ./hills
import ./rules/coat { WhiteCount }
import ./rules/game { Game }
import ./rules/presses { Holder, Millis }

// This is changed only by its methods, which are what the game's claims are about.
var game = Game(hills.seed)
pub live autumn = @game.autumn
pub live phase = @game.phase
pub live pass_on_show = @game.pass_on_show()
pub live is_molting = @game.is_molting()
pub live waiting = @game.waiting()
pub live aim = @game.aim

pub fn can_take_back(now: Millis) -> Bool { @game.can_take_back(now) }

// The browser gives the times of events and frames as floats.
pub fn millis(time_stamp: F64) -> Millis { time_stamp.to_int_clamped(0) }

pub fn press(holder: Holder, now: Millis) { @game.press(holder, now) }
pub fn release(holder: Holder, now: Millis) { @game.release(holder, now) }
pub fn release_keys() { @game.release_keys() }
pub fn click(is_bare: Bool, now: Millis) { @game.click(is_bare, now) }
pub fn take_back(now: Millis) { @game.take_back(now) }

pub fn aim_for(white: WhiteCount) { @game.aim_for(white) }
pub fn clear_aim() { @game.clear_aim() }

pub fn start_over() { @game.start_over(hills.seed) }

task follow_address {
  restart on hills.seed

  if hills.seed != @autumn.season.seed { start_over() }
}

pub fn resume() { @game.resume() }
pub fn pause() { @game.pause() }

pub fn toggle_pause() {
  if @phase == :paused { resume() } else { pause() }
}

pub fn step() { @game.step() }
pub fn end_view() { @game.end_view() }

pub fn finish() {
  hills.record(@autumn)
  @game.finish()
}
