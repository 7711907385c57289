const finger = Holder.pointer(1)
const space = Holder.key("Space")

fn aiming_for(white: WhiteCount) -> Game {
  var game = Game(1)
  game.aim_for(white)
  game.resume()
  game
}

// Lets these ticks go by, and counts her white patches.
fn white_after(edit game: Game, ticks: Int) -> Int {
  for _ in 0..ticks { game.step() }
  game.autumn.coat.white_count()
}

test "an aim ends every press that's down, and a fresh one carries on" {
  var game = aiming_for(6)
  game.press(finger, 0)
  game.press(space, 0)
  expect white_after(edit game, 47) == 5 and game.aim == 6
  expect white_after(edit game, 1) == 6 and game.aim is none and not game.is_molting()
  game.release(space, 3000)
  game.press(space, 3500)
  expect white_after(edit game, 24) == 9

  // The finger is still down, but its press is over.
  game.release(space, 5000)
  expect white_after(edit game, 24) == 9
}

test "a hold that starts on part-grown fur still stops at the aim" {
  var game = aiming_for(1)
  game.press(space, 0)
  expect white_after(edit game, each(1..8)) == 0
  game.pause()
  game.resume()
  game.press(space, 1000)
  expect white_after(edit game, 40) == 1
}

test "a press that an aim has ended keeps its click, for a tenth of a second after it comes up" {
  (lag, white) = each((100, 2), (101, 3))
  var game = aiming_for(2)
  game.press(finger, 0)
  expect white_after(edit game, 40) == 2
  game.release(finger, 2000)
  game.click(true, 2000 + lag)
  expect white_after(edit game, 40) == white
}

test "an aim that's reached just as a hawk comes has still ended the press after its view" {
  var game = aiming_for(2)

  // The first hawk comes at tick 335.
  expect white_after(edit game, 335 - 16) == 0
  game.press(space, 0)
  expect white_after(edit game, 16) == 2 and game.pass_on_show() is not none
  game.end_view()
  expect white_after(edit game, 40) == 2
}

test "an aim that she never reached is gone at the ending" {
  var game = aiming_for(40)
  while game.phase != :over {
    expect game.aim == 40
    game.step()
    game.end_view()
    game.finish()
  }

  expect game.aim is none and game.autumn.coat.growth == 0
}
