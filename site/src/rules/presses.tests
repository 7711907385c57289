import random
import ./game { Game }

// A slow model of tapping and taking back, in which each press keeps its own fur and its own patch.
data ModelPress {
  down_at: Int,
  holder: Holder?,
  has_counted: Bool,
  ticks_down: Int = 0,
  fur_left: Int = 8,
  has_turned: Bool = false,
}

data Model { presses: List<ModelPress> = [], fur: Int = 0 }

fn Model.is_down(self, holder: Holder) -> Bool { @presses.any(press => press.holder == holder) }

fn Model.release(edit self, holder: Holder) {
  @presses.retain(press => press.has_counted or press.holder != holder)
  for edit press in @presses {
    if press.holder == holder { press.holder = none }
  }
}

fn Model.step(edit self) {
  if @presses.any(press => press.fur_left > 0 or press.holder is not none) {
    @fur = min(@fur + 1, 320)
  }

  if @presses.find_where(press => press.fur_left > 0) is some(next) {
    @presses[next].fur_left -= 1
    if @fur % 8 == 0 { @presses[next].has_turned = true }
  }

  for edit press in @presses {
    if press.holder is not none { press.ticks_down += 1 }
  }
}

fn Model.waiting(self) -> Int {
  min(@presses.count(press => press.has_counted and not press.has_turned), 40 - @fur / 8)
}

// A hold is never removed, so nothing before it can become the latest.
fn Model.can_take_back(self, now: Int) -> Bool {
  latest = @presses.last() else return false
  if @fur == 320 or @presses.any(press => press.holder is not none) { return false }
  latest.ticks_down <= 8 and not latest.has_turned and now <= latest.down_at + 2000
}

const holders = [Holder.key("Space"), Holder.key("Enter"), Holder.pointer(1)]

// Makes one random move in both. Ticks and real time go by separately, as if at any speed.
fn move(edit game: Game, edit model: Model, holder: Holder, choice: Int, now: Millis) {
  is_running = game.pass_on_show() is none
  match choice {
    0..=14 => if not model.is_down(holder) {
      game.press(holder, now)
      model.presses.push(ModelPress { down_at: now, holder, has_counted: is_running })
    }
    15..=19 => {
      // The first click is a mouse's, so the bare one can't be taken for a press's own.
      game.click(false, now)
      game.click(true, now)
      if is_running {
        model.presses.push(ModelPress { down_at: now, holder: none, has_counted: true })
      }
    }
    20..=54 => {
      game.release(holder, now)
      model.release(holder)
    }
    55..=59 => {
      game.release_keys()
      for key in holders[..2] { model.release(key) }
    }
    60..=74 => {
      game.take_back(now)
      if model.can_take_back(now) { _ = model.presses.pop() }
    }
    75..=77 => {
      game.end_view()
      for edit press in model.presses { press.has_counted = true }
    }
    78 => {
      game.pause()
      game.resume()
      model.presses.clear()
    }
    else => {
      game.step()
      if is_running { model.step() }
    }
  }
}

test "any mix of overlapping presses, hawks and taking back agrees with a slow model" {
  var rng = random.new(each(1..=40))
  var game = Game(1), model = Model {}, now = 0, chances = 0
  slowest_move = each(20, 400)
  game.resume()
  for _ in 0..1500 {
    now += rng.below(slowest_move)
    move(edit game, edit model, holders[rng.below(3)], rng.below(150), now)
    expect game.autumn.coat.growth == model.fur and game.waiting() == model.waiting()
    expect game.can_take_back(now) == model.can_take_back(now)
    if model.can_take_back(now) { chances += 1 }
  }

  expect chances > 0 and game.autumn.coat.is_all_white() and not game.autumn.is_over()
}
