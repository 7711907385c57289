import test_tabs { BrowserTab, css, open_tab, wait }
import ./helpers {
  Means, begun, come_up, every_fifth_tick, every_tick, go_down, molt_for, says_whitening,
  shows_hawk, tap, tap_quickly, tap_times, text_of, waiting_count, white_count,
}

with test_tabs

// Lets this time go by at fewer frames, and counts her white patches.
fn white_after(tab: BrowserTab, time: Duration) -> Int {
  tab.set_frame_rate(every_fifth_tick)
  wait(time)
  white_count(tab)
}

fn is_dimmed(tab: BrowserTab) -> Bool { tab.is_disabled("Take back") }

test "Backspace, a click or a touch takes back the latest of five taps" {
  means = each(Means.space, Means.mouse, Means.finger)
  tab = begun(device: :small_window, frame_rate: every_tick)
  tap_quickly(tab, 5, means: means)
  expect white_count(tab) == 1 and waiting_count(tab) == 4 and not is_dimmed(tab)
  match means {
    :mouse => tab.click("Take back")
    :finger => tab.tap("Take back")
    else => tab.press("backspace")
  }

  expect waiting_count(tab) == 3
  expect white_after(tab, 3s) == 4 and waiting_count(tab) == 0 and is_dimmed(tab)
}

test "doing it again takes back the tap before, and a later tap still counts" {
  (later_taps, white) = each((0, 3), (1, 4))
  tab = begun(device: :small_window, frame_rate: every_tick)
  tap_quickly(tab, 5)
  for _ in 0..2 {
    tab.press("backspace")
    wait(100ms)
  }

  tap_times(tab, later_taps, 100ms)
  expect white_after(tab, 3s) == white
}

test "a key's auto-repeat takes back nothing more" {
  key = each("backspace", "enter")
  tab = begun(device: :small_window, frame_rate: every_tick)
  tap_quickly(tab, 5)
  if key == "enter" { tab.focus("Take back") }
  tab.key_down(key)
  for _ in 0..3 {
    wait(50ms)
    tab.key_repeat(key)
  }

  tab.key_up(key)
  expect white_after(tab, 3s) == 4
}

test "taking back a tap that's part grown stops the molt, and the next is still worth one patch" {
  tab = begun(device: :small_window, frame_rate: every_tick)
  tap_quickly(tab, 1)
  wait(100ms)
  expect says_whitening(tab)
  tab.press("backspace")
  expect not says_whitening(tab) and white_after(tab, 2800ms) == 0
  tap(tab, :space)
  expect white_after(tab, 1s) == 1 and white_after(tab, 2s) == 1
}

test "a tap whose patch has turned isn't taken back" {
  tab = begun(device: :small_window, frame_rate: every_tick)
  tap_quickly(tab, 1)
  wait(400ms)
  expect white_count(tab) == 1 and is_dimmed(tab)
  tab.press("backspace")
  expect white_count(tab) == 1
  tap(tab, :space)
  expect white_after(tab, 1s) == 2
}

test "after two seconds, neither the key nor the button takes a tap back" {
  tab = begun(device: :small_window, frame_rate: every_tick)
  tap_quickly(tab, 10)
  wait(1800ms)
  expect not is_dimmed(tab)
  wait(600ms)
  expect white_count(tab) == 8 and is_dimmed(tab)
  tab.press("backspace")
  tab.point_at("Take back", 10.0, 10.0)
  tab.pointer_down()
  tab.pointer_up()
  expect white_after(tab, 2s) == 10
}

test "the two seconds are real ones with Faster on" {
  (delay, white) = each((1900ms, 15), (2100ms, 16))
  tab = begun(device: :small_window, frame_rate: every_tick)
  wait(100ms)
  tab.press("f")
  tap_times(tab, 16, 0s)
  wait(delay)
  tab.press("backspace")
  expect white_after(tab, 2s) == white
}

test "a hold isn't taken back, while it's down or afterward" {
  tab = begun(frame_rate: every_tick)
  tab.key_down("space")
  wait(1s)
  tab.press("backspace")
  wait(1200ms)
  tab.key_up("space")
  tab.press("backspace")
  expect white_after(tab, 3s) == 5
}

test "no tap is taken back while a press is down, or once that has become a hold" {
  means = each(Means.space, Means.enter, Means.mouse, Means.finger)
  tab = begun(device: :small_window, frame_rate: every_tick)
  tap_quickly(tab, 5)
  go_down(tab, means)
  expect is_dimmed(tab)
  tab.press("backspace")
  wait(500ms)
  come_up(tab, means)
  expect waiting_count(tab) == 4 and is_dimmed(tab)
  tab.press("backspace")
  expect white_after(tab, 3s) == 6
}

test "an aim stays when a tap is taken back" {
  tab = begun(frame_rate: every_tick, aim: 3)
  tap_quickly(tab, 3)
  tab.press("backspace")
  expect white_after(tab, 2700ms) == 2 and tab.is_visible("Aiming for 3")
  molt_for(tab, 2s)
  expect white_count(tab) == 3 and tab.count(css("#aim, .aim")) == 0
}

test "a tap can be taken back during a hawk's view, where its two seconds still run out" {
  set_time_limit(120s)
  (delay, white) = each((0s, 2), (1500ms, 3))
  tab = begun()
  wait(16s)
  tab.set_frame_rate(every_tick)
  wait(200ms)
  tap_times(tab, 3, 100ms)
  wait(600ms + delay)
  expect shows_hawk(tab) and white_count(tab) == 1 and is_dimmed(tab) == (white == 3)
  tab.press("backspace")
  expect text_of(tab, ".hawk-view .figures") == "1 of 21 exposed patches stood out"
  expect white_after(tab, 5s) == white
}

test "there's nothing to take back on the welcome, or after a pause" {
  expect is_dimmed(open_tab("/"))
  tab = begun(device: :small_window, frame_rate: every_tick)
  tap_quickly(tab, 5)
  tab.press("p")
  tab.press("p")
  expect waiting_count(tab) == 0 and is_dimmed(tab)
  expect white_after(tab, 3s) == 1
}

test "Space still molts when Take back has the focus, and takes nothing back" {
  tab = begun(device: :small_window, frame_rate: every_tick)
  tap_quickly(tab, 1)
  tab.click("Take back")
  expect is_dimmed(tab) and tab.is_focused("Take back")
  tap_times(tab, 3, 100ms)
  expect white_after(tab, 3s) == 3
}
