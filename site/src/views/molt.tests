import test_tabs { css, wait }
import ../helpers {
  begun, every_tick, says_whitening, tap, tap_quickly, tap_times, text_of, waiting_count,
  white_count,
}

with test_tabs

test "quick taps wait their turn, and the button says that she's whitening until they're done" {
  tab = begun(frame_rate: every_tick)
  tap_times(tab, 5, 100ms)
  wait(600ms)
  expect white_count(tab) == 2 and says_whitening(tab)
  wait(2s)
  expect white_count(tab) == 5 and not says_whitening(tab)
}

test "the meter marks the patches that are waiting, until they turn" {
  tab = begun(frame_rate: every_tick)
  tap_quickly(tab, 5)
  expect white_count(tab) == 1 and waiting_count(tab) == 4
  expect tab.count(css(".white + .waiting + .waiting + .waiting + .waiting")) == 1
  expect text_of(tab, "#waiting") == ", and 4 waiting"
  wait(2s)
  expect white_count(tab) == 5 and tab.count(css(".waiting, #waiting")) == 0
}

test "a patch can be marked both as waiting and as the aim" {
  tab = begun(device: :small_window, aim: 3)
  tap_times(tab, 2, 0s)
  expect waiting_count(tab) == 2 and tab.count(css(".waiting + .aim:not(.waiting)")) == 1
  tap(tab, :space)
  expect waiting_count(tab) == 3 and tab.count(css(".waiting.aim")) == 1
}
