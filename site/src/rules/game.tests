const finger = Holder.pointer(1)
const space = Holder.key("Space")

fn aiming_for(white: WhiteCount) -> Game {
  var game = Game(1)
  game.aim_for(white)
  game.resume()
  game
}

// Lets these ticks go by, and counts her white patches.
fn white_after(edit game: Game, ticks: Int) -> Int {
  for _ in 0..ticks { game.step() }
  game.autumn.coat.white_count()
}

test "an aim ends every press that's down, and a fresh one carries on" {
  var game = aiming_for(6)
  game.press(finger, 0)
  game.press(space, 0)
  expect white_after(edit game, 47) == 5 and game.aim == 6
  expect white_after(edit game, 1) == 6 and game.aim is none and not game.is_molting()
  game.release(space, 3000)
  game.press(space, 3500)
  expect white_after(edit game, 24) == 9

  // The finger is still down, but its press is over.
  game.release(space, 5000)
  expect white_after(edit game, 24) == 9
}

test "a hold that starts on part-grown fur still stops at the aim" {
  var game = aiming_for(1)
  game.press(space, 0)
  expect white_after(edit game, each(1..8)) == 0
  game.pause()
  game.resume()
  game.press(space, 1000)
  expect white_after(edit game, 40) == 1
}

test "a press that an aim has ended keeps its click, for a tenth of a second after it comes up" {
  (lag, white) = each((100, 2), (101, 3))
  var game = aiming_for(2)
  game.press(finger, 0)
  expect white_after(edit game, 40) == 2
  game.release(finger, 2000)
  game.click(true, 2000 + lag)
  expect white_after(edit game, 40) == white
}

test "an aim that's reached just as a hawk comes has still ended the press after its view" {
  var game = aiming_for(2)

  // The first hawk comes at tick 335.
  expect white_after(edit game, 335 - 16) == 0
  game.press(space, 0)
  expect white_after(edit game, 16) == 2 and game.pass_on_show() is not none
  game.end_view()
  expect white_after(edit game, 40) == 2
}

test "an aim that she never reached is gone at the ending" {
  var game = aiming_for(40)
  while game.phase != :over {
    expect game.aim == 40
    game.step()
    game.end_view()
    game.finish()
  }

  expect game.aim is none and game.autumn.coat.growth == 0
}

fn begun() -> Game {
  var game = Game(1)
  game.resume()
  game
}

fn tap(edit game: Game, now: Millis) {
  game.press(space, now)
  game.release(space, now)
}

test "a tap can be taken back for just two seconds from when it went down" {
  (now, white) = each((3000, 0), (3001, 1))
  var game = begun()
  game.press(space, 1000)
  game.release(space, 1300)
  game.take_back(now)
  expect white_after(edit game, 40) == white
}

test "a tap whose patch has turned can't be taken back, even with some of its fur still to grow" {
  var game = begun()
  tap(edit game, 0)
  grown = each(0..8)
  expect white_after(edit game, grown) == 0
  game.take_back(350)
  expect game.autumn.coat.growth == grown and not game.is_molting()

  tap(edit game, 400)
  expect white_after(edit game, 7 - grown) == 0 and game.can_take_back(800)
  expect white_after(edit game, 1) == 1 and not game.can_take_back(800)
  game.take_back(800)
  expect white_after(edit game, 40) == 1 and game.autumn.coat.growth == 8 + grown
}

test "a press that outlasts a patch can't be taken back, nor can the taps before it" {
  (ticks_down, white) = each((8, 2), (9, 5))
  var game = begun()
  for _ in 0..4 { tap(edit game, 0) }
  game.press(finger, 0)
  expect white_after(edit game, ticks_down) == 1
  tap(edit game, 450)
  expect not game.can_take_back(450)
  game.release(finger, 450)
  for _ in 0..4 { game.take_back(450) }
  expect white_after(edit game, 60) == white
}

test "a press that an aim has ended is still down, and can still become a hold" {
  (ticks_after, white) = each((4, 4), (5, 5))
  var game = aiming_for(1)
  for _ in 0..4 { tap(edit game, 0) }
  expect white_after(edit game, 4) == 0
  game.press(finger, 200)
  expect white_after(edit game, 4) == 1 and game.aim is none and not game.can_take_back(400)
  expect white_after(edit game, ticks_after) == 1
  game.release(finger, 650)
  game.take_back(650)
  expect white_after(edit game, 60) == white
}

test "a press that outlasts a hawk's view has two seconds from when it went down" {
  (now, white) = each((20_000, 0), (20_001, 1))
  var game = begun()
  expect white_after(edit game, 335) == 0 and game.pass_on_show() is not none
  game.press(space, 18_000)
  game.end_view()
  game.release(space, 19_900)
  game.take_back(now)
  expect white_after(edit game, 40) == white
}

test "taking back a tap too many for a whole coat leaves the others their patches" {
  (times, white) = each((1, 40), (2, 39))
  var game = aiming_for(38)
  game.press(finger, 0)
  expect white_after(edit game, 38 * 8) == 38
  game.release(finger, 15_200)
  for _ in 0..3 { tap(edit game, 15_200) }
  expect game.waiting() == 2
  for _ in 0..times { game.take_back(15_200) }
  expect white_after(edit game, 24) == white
}
