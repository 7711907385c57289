// All that the page's handlers and its clock can do to an autumn.
import ./autumn { Autumn, Pass }
import ./body { PatchNumber }
import ./button { Button }
import ./calendar { end_of }
import ./coat { WhiteCount, full_growth }
import ./presses { Holder, Millis, Press }
import ./season { Seed }

pub type Phase = ready | playing | paused | over

pub type Game {
  pub readonly autumn: Autumn,
  pub readonly phase: Phase,
  // The clock stands still while a hawk's view is on show.
  is_viewing: Bool,
  button: Button,
  // The coat at which a hold stops by itself.
  pub readonly aim: WhiteCount?,
}
  // Only starting over brings back a brown patch, or another season.
  claim every method except [start_over] {
    every patch: PatchNumber {
      if old @autumn.coat.is_white(patch) { @autumn.coat.is_white(patch) }
    }
  }
  claim every method except [start_over] {
    @autumn.coat.white_count() >= old @autumn.coat.white_count()
  }
  claim every method except [start_over] { identical(@autumn.season, old @autumn.season) }
  // Nothing else touches the autumn but the clock.
  claim every method except [start_over, step] { identical(@autumn, old @autumn) }
  // Only a press or a click starts her molting, and none lasts once play has stopped.
  claim every method except [press, click] {
    if @is_molting() { old @is_molting() }
  }
  claim every method except [press, click, end_view, step] { @promised() <= old @promised() }
  // A tap is lost only when it's taken back or play stops, and none is remembered once it has.
  claim every method except [take_back, pause, finish, start_over] {
    @promised() >= old @promised()
  }
  claim if @phase != :playing { @button.presses.all.is_empty() }
  // Only a press holds the button down, so she stops once every press has been let go.
  claim every method except [press] {
    every holder: Holder {
      if @is_held_by(holder) { old @is_held_by(holder) }
    }
  }
  claim if @phase != :playing { not @button.is_molting() }
  // A view is of the hawk that's overhead at this very tick.
  claim if @is_viewing {
    @autumn.passes.last() is some(pass) and end_of(pass.rest) == @autumn.tick
  }
  // The welcome is only for a new autumn, and the ending only for one that's over.
  claim if @phase == :ready { @autumn.tick == 0 }
  claim if @phase == :over { @autumn.is_over() and not @is_viewing }
  // An aim is always ahead of her, and no press, pause or hawk's view changes it.
  claim if @aim is some(white) { white > @autumn.coat.white_count() }
  claim every method except [aim_for, clear_aim, step, finish, start_over] { @aim == old @aim }

pub fn Game.new(seed: Seed) -> Game {
  claim identical(result.autumn, Autumn(seed)) and result.phase == :ready and result.aim is none

  Game { autumn: Autumn(seed), phase: :ready, is_viewing: false, button: Button(), aim: none }
}

// Begins a new autumn with a new hare.
pub fn Game.start_over(edit self, seed: Seed) {
  claim identical(@autumn, Autumn(seed)) and @phase == :ready and @aim is none

  self = Game(seed)
}

pub fn Game.is_molting(self) -> Bool { @button.is_molting() }

pub fn Game.pass_on_show(self) -> Pass? {
  claim (result is not none) == @is_viewing
  claim if result is some(pass) {
    @autumn.passes.last() == pass and end_of(pass.rest) == @autumn.tick
  }

  if @is_viewing { @autumn.passes.last() } else { none }
}

fn Game.is_running(self) -> Bool { @phase == :playing and not @is_viewing }

// How many white patches she'll end with, if the button is let go and play goes on.
spec fn Game.promised(self) -> Int { @button.promised(@autumn.coat) }

// The same, but counting any taps too many for a whole coat.
spec fn Game.asked(self) -> Int { @button.asked(@autumn.coat) }

spec fn Game.latest_press(self) -> Press? { @button.presses.all.last() }

// How many of the promised patches have yet to turn.
pub fn Game.waiting(self) -> WhiteCount {
  claim result == @promised() - @autumn.coat.white_count()
  claim if @phase != :playing { result == 0 }

  @button.waiting(@autumn.coat)
}

spec fn Game.is_held_by(self, holder: Holder) -> Bool { @button.presses.is_held_by(holder) }

pub fn Game.press(edit self, holder: Holder, now: Millis) {
  spec counts = old @phase == :playing and not old @is_viewing
  claim @promised() == min(old @promised() + if counts { 1 } else { 0 }, 40)
  claim if counts {
    @asked() == old @asked() + 1
      and @latest_press() == Press { stage: :holding(holder), down_at: now }
  }

  claim @is_molting() == (@phase == :playing)
  claim every other: Holder {
    @is_held_by(other) == (old @is_held_by(other) or (other == holder and @phase == :playing))
  }

  if @phase != :playing { return }
  if @is_viewing { @button.press_during_view(holder, now) } else { @button.press(holder, now) }
}

pub fn Game.click(edit self, is_bare: Bool, now: Millis) {
  spec counts = old @phase == :playing
    and not old @is_viewing
    and is_bare
    and not (old @button).awaits_click(now)
  claim @promised() == min(old @promised() + if counts { 1 } else { 0 }, 40)
  claim if counts {
    @asked() == old @asked() + 1 and @latest_press() == Press { stage: :up, down_at: now }
  }

  claim if not counts { @is_molting() == old @is_molting() }

  if @is_running() { @button.click(is_bare, now) }
}

pub fn Game.release(edit self, holder: Holder, now: Millis) {
  claim @promised() == old @promised()
  claim every other: Holder {
    @is_held_by(other) == (old @is_held_by(other) and other != holder)
  }

  @button.release(holder, now)
}

pub fn Game.release_keys(edit self) {
  claim @promised() == old @promised()
  claim every holder: Holder {
    @is_held_by(holder) == (old @is_held_by(holder) and holder is :pointer(_))
  }

  @button.release_keys()
}

pub fn Game.can_take_back(self, now: Millis) -> Bool {
  spec is_recent = @latest_press() is some(press) and now <= press.down_at + 2000
  spec is_pressed = any holder: Holder { @button.presses.is_down(holder) }
  claim result == (is_recent and not is_pressed and @promised() > @autumn.coat.white_count())

  @button.can_take_back(@autumn.coat, now)
}

pub fn Game.take_back(edit self, now: Millis) {
  spec before = old @button.presses.all
  claim if old @can_take_back(now) {
    @asked() == old @asked() - 1 and @button.presses.all == before[..before.size - 1]
  } else {
    identical(self, old self)
  }

  // It never costs her more than one patch, and play, the hawk's view and her aim go on as they
  // were.
  claim old @promised() - 1 <= @promised() <= old @promised()
  claim identical(self, Game { ..old self, button: @button })

  @button.take_back(@autumn.coat, now)
}

// A coat that's no whiter than hers can't be aimed for.
pub fn Game.aim_for(edit self, white: WhiteCount) {
  claim if white > @autumn.coat.white_count() { @aim == white } else { @aim == old @aim }
  claim identical(self, Game { ..old self, aim: @aim })

  if white > @autumn.coat.white_count() { @aim = white }
}

pub fn Game.clear_aim(edit self) {
  claim identical(self, Game { ..old self, aim: none })

  @aim = none
}

pub fn Game.resume(edit self) {
  claim @phase == if old @phase == :over { :over } else { :playing }
  claim @promised() == old @promised() and @is_viewing == old @is_viewing

  if @phase is :ready | :paused { @phase = :playing }
}

// The molt can't be undone, so no press or waiting tap outlasts a pause.
pub fn Game.pause(edit self) {
  claim @phase == if old @phase == :playing { :paused } else { old @phase }
  claim @is_viewing == old @is_viewing

  if @phase != :playing { return }
  @phase = :paused
  @button = Button()
}

pub fn Game.end_view(edit self) {
  claim not @is_viewing and @phase == old @phase
  claim @promised() == min(old @promised() + (old @button).early_count(), 40)

  @is_viewing = false
  @button.end_view()
}

// Goes to the ending, once the last hawk's view has been seen.
pub fn Game.finish(edit self) {
  spec is_due = old @phase == :playing and not old @is_viewing and old @autumn.is_over()
  claim @phase == if is_due { :over } else { old @phase }
  claim if is_due { @aim is none } else { @aim == old @aim }

  if not (@is_running() and @autumn.is_over()) { return }
  @phase = :over
  @button = Button()
  @aim = none
}

// Lets one tick go by, unless the clock is stopped.
pub fn Game.step(edit self) {
  spec runs = old @phase == :playing and not old @is_viewing and not old @autumn.is_over()
  spec grows = runs and old @is_molting() and old @autumn.coat.growth < full_growth
  claim if runs { @autumn.tick == old @autumn.tick + 1 } else { identical(self, old self) }
  claim @autumn.coat.growth == old @autumn.coat.growth + if grows { 1 } else { 0 }
  claim @promised() >= old @promised() and @phase == old @phase
  claim if not (any holder: Holder { old @is_held_by(holder) }) { @promised() == old @promised() }

  // The tick that reaches her aim clears it and ends every press, and no other tick does either.
  claim if (old @aim) == @autumn.coat.white_count() {
    @aim is none and every holder: Holder { not @is_held_by(holder) }
  } else {
    @aim == old @aim and every holder: Holder { @is_held_by(holder) == old @is_held_by(holder) }
  }

  // Holding never takes her past her aim. Only taps that were already waiting can.
  claim if old @aim is some(white) { @promised() <= max(white, old @promised()) }

  // Every hawk stops the clock to show its view.
  claim if runs {
    @is_viewing == (@autumn.passes.size > old @autumn.passes.size)
  }

  if not @is_running() or @autumn.is_over() { return }
  hawks = @autumn.passes.size
  @button.step(edit @autumn)
  @is_viewing = @autumn.passes.size > hawks
  if @aim == @autumn.coat.white_count() {
    @aim = none
    @button.reach_aim()
  }
}

// However long a press is held, and even if an aim ends it, its own click adds nothing more.
pub fn a_press_and_its_click_count_once(
  take game: Game,
  holder: Holder,
  down: Millis,
  ticks_held: Size,
  up: Millis,
  clicked: Millis,
  is_bare: Bool,
) -> ProofOnly<Bool> {
  require up <= clicked <= up + 100
  claim result

  game.press(holder, down)
  for _ in 0..ticks_held {
    invariant if game.phase == :playing {
      game.button.presses.is_down(holder) and game.button.awaits_click(down)
    }

    game.step()
  }

  game.release(holder, up)
  spec before = game.promised()
  game.click(is_bare, clicked)
  proof_only(game.promised() == before)
}
