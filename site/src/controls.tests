import random
import test_tabs { becomes_true, css, wait }
import ./helpers {
  Means, begun, come_up, every_tick, go_down, says_whitening, shows_hawk, tap, tap_quickly,
  tap_times, text_of, white_count,
}

with test_tabs

test "she molts while Space or Enter is held, and stops when it's let go" {
  tab = begun()
  key = each("space", "enter")
  wait(1s)
  tab.key_down(key)
  wait(2s)
  tab.key_up(key)
  expect white_count(tab) == 5 and tab.count(css(".meter .white")) == 5
  wait(2s)
  expect white_count(tab) == 5 and text_of(tab, ".meter .turning") == "ears"
}

test "Space molts, and doesn't press another button that has the focus" {
  tab = begun()
  wait(1s)
  tab.focus("Pause")
  tab.key_down("space")
  wait(2s)
  tab.key_up("space")
  expect white_count(tab) == 5 and not tab.is_visible("Paused")
}

test "a press that's let go outside the button still ends" {
  tab = begun()
  wait(1s)
  tab.point_at("Hold to molt", 20.0, 20.0)
  tab.pointer_down()
  wait(2s)
  tab.point_at(css("h1"), 5.0, 5.0)
  tab.pointer_up()
  wait(2s)
  expect white_count(tab) == 5
}

test "a mouse or a finger that moves goes on holding the button" {
  means = each(Means.mouse, Means.finger)
  tab = begun()
  wait(1s)
  go_down(tab, means)
  wait(1s)
  if means == :mouse {
    tab.point_at(css("h1"), 5.0, 5.0)
  } else {
    tab.finger_move(css("h1"), 5.0, 5.0)
  }

  wait(1s)
  come_up(tab, means)
  wait(2s)
  expect white_count(tab) == 5
}

test "a touch that the browser cancels stops the molt" {
  tab = begun()
  wait(1s)
  tab.finger_down("Hold to molt", 20.0, 20.0)
  wait(2s)
  tab.cancel_touch()
  wait(2s)
  expect white_count(tab) == 5
}

test "with both a finger and a key down, she molts at the same pace until both are up" {
  tab = begun()
  wait(1s)
  tab.finger_down("Hold to molt", 20.0, 20.0)
  tab.key_down("space")
  wait(2s)
  tab.finger_up()
  wait(2s)
  tab.key_up("space")
  wait(1s)
  expect white_count(tab) == 10
}

test "a quick click or tap whitens exactly one patch" {
  tab = begun()
  tab.click("Hold to molt")
  wait(1s)
  expect white_count(tab) == 1
  tab.tap("Hold to molt")
  wait(1s)
  expect white_count(tab) == 2
}

test "five quick taps turn five patches" {
  (means, apart) =
    each((Means.space, 150ms), (Means.enter, 150ms), (Means.mouse, 200ms), (Means.finger, 200ms))
  tab = begun()
  tap_times(tab, 5, apart, means: means)
  wait(3s)
  expect white_count(tab) == 5
  wait(5s)
  expect white_count(tab) == 5
}

test "a key's auto-repeat isn't a press" {
  tab = begun()
  key = each("space", "enter")
  tab.key_down(key)
  for _ in 0..5 { tab.key_repeat(key) }
  tab.key_up(key)
  wait(3s)
  expect white_count(tab) == 1
}

test "time spent holding counts toward the taps that are waiting" {
  tab = begun(frame_rate: every_tick)
  tap_quickly(tab, 3)
  tab.key_down("space")
  wait(2s)
  tab.key_up("space")
  expect white_count(tab) == 5
  wait(3s)
  expect white_count(tab) == 5
}

test "waiting taps are grown sooner with Faster on" {
  tab = begun(frame_rate: every_tick)
  wait(1s)
  tab.press("f")
  tap_times(tab, 10, 0s)
  wait(1s)
  expect white_count(tab) == 6
  wait(1s)
  expect white_count(tab) == 10
}

test "the molt stops at the Command key, which can keep Space's release from being reported" {
  tab = begun()
  wait(1s)
  tab.key_down("space")
  wait(2s)
  tab.key_down("meta")
  wait(2s)
  expect white_count(tab) == 5
}

test "the Command key doesn't drop the taps that are waiting" {
  tab = begun()
  tap_times(tab, 3, 100ms)
  tab.press("meta")
  wait(2s)
  expect white_count(tab) == 3
}

test "the Command key doesn't let go of a button that a finger is holding" {
  tab = begun(frame_rate: every_tick)
  wait(1s)
  tab.finger_down("Hold to molt", 20.0, 20.0)
  tab.press("meta")
  wait(1s)
  expect white_count(tab) == 2 and says_whitening(tab)
}

test "pausing stops the clock, and a key that was down doesn't molt afterward" {
  tab = begun()
  wait(1s)
  tab.key_down("space")
  wait(1s)
  tab.press("p")
  wait(10s)
  expect text_of(tab, "#date") == "1 November, morning" and white_count(tab) == 2
  tab.click("Resume")
  tab.key_repeat("space")
  wait(2s)
  expect text_of(tab, "#date") == "1 November, noon" and white_count(tab) == 2
}

test "a pause drops the taps that are waiting, and keeps the fur that has grown" {
  tab = begun(frame_rate: every_tick)
  tap_times(tab, 5, 100ms)
  wait(600ms)
  tab.press("p")
  tab.click("Resume")
  wait(3s)
  expect white_count(tab) == 2
  tap(tab, :space)
  wait(1s)
  expect white_count(tab) == 3
}

test "starting over or changing hillside drops the taps that are waiting" {
  tab = begun()
  tab.visit("/?hill=7")
  tab.click("Another hillside")
  tab.click("Begin the autumn")
  tap_times(tab, 5, 100ms)
  if each(true, false) {
    tab.click("Pause")
    tab.click("Start over")
  } else {
    tab.back()
  }

  tab.click("Begin the autumn")
  wait(2s)
  expect white_count(tab) == 0
}

test "leaving the tab pauses the game" {
  tab = begun()
  tab.hide()
  tab.show()
  expect tab.is_visible("Paused")
}

test "the browser's menu pauses the game, but the molt button has none" {
  tab = begun()
  tab.right_click("Hold to molt")
  expect not tab.is_visible("Paused")
  tab.right_click(css("#hill"))
  expect tab.is_visible("Paused")
}

test "a Space that's still down when the game is paused doesn't resume it" {
  tab = begun()
  tab.key_down("space")
  tab.click("Pause")
  tab.key_repeat("space")
  tab.key_up("space")
  expect tab.is_visible("Paused")
}

test "a key that's left over from molting presses nothing, whichever control stopped play" {
  set_time_limit(120s)
  tab = begun(device: :small_window)
  wait(20500ms)
  key = each("space", "enter")
  for control in ["Pause", "How to play", css(".diary li button")] {
    tab.key_down(key)
    tab.click(control)
    before = tab.screen()
    tab.key_repeat(key)
    tab.key_up(key)
    expect tab.screen() == before

    // A new press of that key does work the button that has the focus.
    if control != "Pause" {
      tab.press(key)
      expect tab.count(css("dialog")) == 0
    }

    tab.click("Resume")
  }
}

// On the first hillside, a hawk comes after 16.8 seconds, and its view lasts for three.

test "taps wait through a hawk's view, and those that are made during it do nothing" {
  set_time_limit(120s)
  tab = begun()
  wait(16s)
  tab.set_frame_rate(every_tick)
  wait(200ms)
  tap_times(tab, 5, 100ms)
  wait(500ms)
  expect text_of(tab, ".hawk-view .figures") == "1 of 21 exposed patches stood out"
  tap_times(tab, 2, 100ms)
  while shows_hawk(tab) {
    expect white_count(tab) == 1
    wait(250ms)
  }

  wait(3s)
  expect white_count(tab) == 5
}

test "a press that begins during a hawk's view and outlasts it is worth one patch" {
  tab = begun()
  wait(17500ms)
  tab.set_frame_rate(every_tick)
  expect shows_hawk(tab)
  tab.key_down("space")
  expect not says_whitening(tab)
  if each(true, false) { tab.click("Go on") }
  expect becomes_true(3s, () => not shows_hawk(tab))
  tab.key_up("space")
  wait(2s)
  expect white_count(tab) == 1
}

// No press here lasts as long as a patch takes, so holding adds nothing to the count.
test "any run of short presses turns a patch for each, and no faster than holding would" {
  set_time_limit(120s)
  var rng = random.new(each(1..=6))
  tab = begun(device: :small_window)
  wait(14s)

  var presses = 0, time = 0s
  while time < 14s and presses < 30 {
    // Up to three kinds of press overlap, and the Command key may interrupt them.
    var together = [Means.space, :enter, if rng.chance(0.5) { :mouse } else { :finger }]
    rng.shuffle(edit together)
    count = rng.between(1, 3)
    (length, gap) = (250ms * rng.below(2), 250ms * rng.below(3))
    began_in_view = shows_hawk(tab)
    for means in together[..count] { go_down(tab, means) }
    wait(length)
    if rng.below(4) == 0 { tab.press("meta") }
    for means in together[..count] { come_up(tab, means) }
    if not (began_in_view and shows_hawk(tab)) { presses += count }
    wait(gap)
    time += length + gap
    expect white_count(tab) <= presses and 400ms * white_count(tab) <= time
  }

  expect becomes_true(30s, () => not shows_hawk(tab) and not says_whitening(tab))
  expect white_count(tab) == presses
}
