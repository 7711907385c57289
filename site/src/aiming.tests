import test_tabs { css, open_tab, wait }
import ./helpers {
  Means, aim_for, begun, come_up, go_down, says_whitening, slider, slider_reading, tap, tap_times,
  text_of, white_count,
}

with test_tabs

test "an aim starts no molt, outlasts a pause, and ends a hold that reaches it" {
  means = each(Means.space, Means.enter, Means.mouse, Means.finger)
  tab = begun(device: :small_window, aim: 6)
  wait(3s)
  expect white_count(tab) == 0 and tab.is_visible("Aiming for 6")
  expect tab.count(css(".meter li:first-child .aim:last-child")) == 1
  tab.click("Pause")
  tab.click("Resume")
  expect tab.is_visible("Aiming for 6")

  go_down(tab, means)
  wait(4s)
  if means is :space | :enter { tab.key_repeat(means.name) }
  wait(1s)
  expect white_count(tab) == 6 and tab.count(css("#aim, .aim")) == 0 and not says_whitening(tab)
  come_up(tab, means)
  tap(tab, means)
  wait(1s)
  expect white_count(tab) == 7
}

test "a hold stops at the aim with Faster on" {
  tab = begun(device: :small_window, aim: 6)
  tab.press("f")
  tab.key_down("space")
  wait(3s)
  expect white_count(tab) == 6 and not says_whitening(tab)
}

test "waiting taps are grown past the aim, and starting over clears one" {
  tab = begun(device: :small_window, aim: 3)
  tap_times(tab, 5, 100ms)
  wait(3s)
  expect white_count(tab) == 5 and tab.count(css("#aim")) == 0
  aim_for(tab, 20)
  tab.click("Try a coat")
  expect slider_reading(tab) == "5 20 40"
  tab.click("Close")
  tab.click("Start over")
  expect tab.count(css("#aim")) == 0
}

test "a new aim replaces the old, and the trial or a change of hillside clears it" {
  tab = open_tab("/")
  aim_for(tab, 20)
  aim_for(tab, 16)
  tab.press("t")
  tab.type(slider, "30")
  tab.click("Close")
  expect text_of(tab, "#aim") == "Aiming for 16"

  tab.press("t")
  tab.click("Clear the aim")
  expect tab.count(css("#aim")) == 0 and tab.is_focused(slider)
  tab.click("Aim for this coat")
  expect text_of(tab, "#aim") == "Aiming for 16"
  tab.click("Another hillside")
  expect tab.count(css("#aim")) == 0
}
