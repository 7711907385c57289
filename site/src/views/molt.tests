import random
import test_tabs { becomes_true, css, open_tab, wait }
import ../helpers {
  Means, aim_for, begun, come_up, every_tick, go_down, says_whitening, shows_hawk, slider,
  slider_reading, tap, tap_quickly, tap_times, text_of, waiting_count, white_count,
}

with test_tabs

test "five quick taps turn five patches" {
  (means, apart) =
    each((Means.space, 150ms), (Means.enter, 150ms), (Means.mouse, 200ms), (Means.finger, 200ms))
  tab = begun()
  tap_times(tab, 5, apart, means: means)
  wait(3s)
  expect white_count(tab) == 5
  wait(5s)
  expect white_count(tab) == 5
}

test "quick taps wait their turn, and the button says that she's whitening until they're done" {
  tab = begun(frame_rate: every_tick)
  tap_times(tab, 5, 100ms)
  wait(600ms)
  expect white_count(tab) == 2 and says_whitening(tab)
  wait(2s)
  expect white_count(tab) == 5 and not says_whitening(tab)
}

test "the meter marks the patches that are waiting, until they turn" {
  tab = begun(frame_rate: every_tick)
  tap_quickly(tab, 5)
  expect white_count(tab) == 1 and waiting_count(tab) == 4
  expect tab.count(css(".white + .waiting + .waiting + .waiting + .waiting")) == 1
  expect text_of(tab, "#waiting") == ", and 4 waiting"
  wait(2s)
  expect white_count(tab) == 5 and tab.count(css(".waiting, #waiting")) == 0
}

test "a patch can be marked both as waiting and as the aim" {
  tab = begun(device: :small_window, aim: 3)
  tap_times(tab, 2, 0s)
  expect waiting_count(tab) == 2 and tab.count(css(".waiting + .aim:not(.waiting)")) == 1
  tap(tab, :space)
  expect waiting_count(tab) == 3 and tab.count(css(".waiting.aim")) == 1
}

test "waiting taps are grown sooner when the days are hurrying" {
  tab = begun(frame_rate: every_tick)
  wait(1s)
  tab.press("f")
  tap_times(tab, 10, 0s)
  wait(1s)
  expect white_count(tab) == 6
  wait(1s)
  expect white_count(tab) == 10
}

test "a pause drops the taps that are waiting, and keeps the fur that has grown" {
  tab = begun(frame_rate: every_tick)
  tap_times(tab, 5, 100ms)
  wait(600ms)
  tab.press("p")
  tab.click("Resume")
  wait(3s)
  expect white_count(tab) == 2
  tap(tab, :space)
  wait(1s)
  expect white_count(tab) == 3
}

test "starting over or changing hillside drops the taps that are waiting" {
  tab = begun()
  tab.visit("/?hill=7")
  tab.click("Another hillside")
  tab.click("Begin the autumn")
  tap_times(tab, 5, 100ms)
  if each(true, false) {
    tab.click("Pause")
    tab.click("Start over")
  } else {
    tab.back()
  }

  tab.click("Begin the autumn")
  wait(2s)
  expect white_count(tab) == 0
}

test "time spent holding counts toward the taps that are waiting" {
  tab = begun(frame_rate: every_tick)
  tap_quickly(tab, 3)
  tab.key_down("space")
  wait(2s)
  tab.key_up("space")
  expect white_count(tab) == 5
  wait(3s)
  expect white_count(tab) == 5
}

test "a key's auto-repeat isn't a press" {
  tab = begun()
  key = each("space", "enter")
  tab.key_down(key)
  for _ in 0..5 { tab.key_repeat(key) }
  tab.key_up(key)
  wait(3s)
  expect white_count(tab) == 1
}

test "the Command key doesn't drop the taps that are waiting" {
  tab = begun()
  tap_times(tab, 3, 100ms)
  tab.press("meta")
  wait(2s)
  expect white_count(tab) == 3
}

test "the Command key doesn't let go of a button that a finger is holding" {
  tab = begun(frame_rate: every_tick)
  wait(1s)
  tab.finger_down("Hold to molt", 20.0, 20.0)
  tab.press("meta")
  wait(1s)
  expect white_count(tab) == 2 and says_whitening(tab)
}

// On the first hillside, a hawk comes after 16.8 seconds, and its view lasts for three.

test "taps wait through a hawk's view, and those that are made during it do nothing" {
  set_time_limit(120s)
  tab = begun()
  wait(16s)
  tab.set_frame_rate(every_tick)
  wait(200ms)
  tap_times(tab, 5, 100ms)
  wait(500ms)
  expect text_of(tab, ".hawk-view .figures") == "1 of 21 exposed patches stood out"
  tap_times(tab, 2, 100ms)
  while shows_hawk(tab) {
    expect white_count(tab) == 1
    wait(250ms)
  }

  wait(3s)
  expect white_count(tab) == 5
}

test "a press that begins during a hawk's view and outlasts it is worth one patch" {
  tab = begun()
  wait(17500ms)
  tab.set_frame_rate(every_tick)
  expect shows_hawk(tab)
  tab.key_down("space")
  if each(true, false) { tab.click("Go on") }
  expect becomes_true(3s, () => not shows_hawk(tab))
  tab.key_up("space")
  wait(2s)
  expect white_count(tab) == 1
}

// No press here lasts as long as a patch takes, so holding adds nothing to the count.
test "any run of short presses turns a patch for each, and no faster than holding would" {
  set_time_limit(120s)
  var rng = random.new(each(1..=6))
  tab = begun(device: :small_window)
  wait(14s)

  var presses = 0, time = 0s
  while time < 14s and presses < 30 {
    // Up to three kinds of press overlap, and the Command key may interrupt them.
    var together = [Means.space, :enter, if rng.chance(0.5) { :mouse } else { :finger }]
    rng.shuffle(edit together)
    count = rng.between(1, 3)
    (length, gap) = (250ms * rng.below(2), 250ms * rng.below(3))
    began_in_view = shows_hawk(tab)
    for means in together[..count] { go_down(tab, means) }
    wait(length)
    if rng.below(4) == 0 { tab.press("meta") }
    for means in together[..count] { come_up(tab, means) }
    if not (began_in_view and shows_hawk(tab)) { presses += count }
    wait(gap)
    time += length + gap
    expect white_count(tab) <= presses and 400ms * white_count(tab) <= time
  }

  expect becomes_true(30s, () => not shows_hawk(tab) and not says_whitening(tab))
  expect white_count(tab) == presses
}

test "an aim starts no molt, outlasts a pause, and ends a hold that reaches it" {
  means = each(Means.space, Means.enter, Means.mouse, Means.finger)
  tab = begun(device: :small_window, aim: 6)
  wait(3s)
  expect white_count(tab) == 0 and tab.is_visible("Aiming for 6")
  expect tab.count(css(".meter li:first-child .aim:last-child")) == 1
  tab.click("Pause")
  tab.click("Resume")
  expect tab.is_visible("Aiming for 6")

  go_down(tab, means)
  wait(4s)
  if means is :space | :enter { tab.key_repeat(means.name) }
  wait(1s)
  expect white_count(tab) == 6 and tab.count(css("#aim, .aim")) == 0 and not says_whitening(tab)
  come_up(tab, means)
  tap(tab, means)
  wait(1s)
  expect white_count(tab) == 7
}

test "a hold stops at the aim when the days are hurrying" {
  tab = begun(device: :small_window, aim: 6)
  tab.press("f")
  tab.key_down("space")
  wait(3s)
  expect white_count(tab) == 6 and not says_whitening(tab)
}

test "waiting taps are grown past the aim, and starting over clears one" {
  tab = begun(device: :small_window, aim: 3)
  tap_times(tab, 5, 100ms)
  wait(3s)
  expect white_count(tab) == 5 and tab.count(css("#aim")) == 0
  aim_for(tab, 20)
  tab.click("Try a coat")
  expect slider_reading(tab) == "5 20 40"
  tab.click("Close")
  tab.click("Start over")
  expect tab.count(css("#aim")) == 0
}

test "a new aim replaces the old, and the trial or a change of hillside clears it" {
  tab = open_tab("/")
  aim_for(tab, 20)
  aim_for(tab, 16)
  tab.press("t")
  tab.type(slider, "30")
  tab.click("Close")
  expect text_of(tab, "#aim") == "Aiming for 16"

  tab.press("t")
  tab.click("Clear the aim")
  expect tab.count(css("#aim")) == 0 and tab.is_focused(slider)
  tab.click("Aim for this coat")
  expect text_of(tab, "#aim") == "Aiming for 16"
  tab.click("Another hillside")
  expect tab.count(css("#aim")) == 0
}
