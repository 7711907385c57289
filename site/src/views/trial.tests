import test_tabs { BrowserTab, becomes_true, css, open_tab, wait }
import ../helpers {
  begun, every_tick, holds, opened, shade_at, shows_hawk, slider, slider_reading, tap_times,
  text_of, white_count,
}

with test_tabs

fn shows_trial(tab: BrowserTab) -> Bool { tab.count(css("dialog.trial")) == 1 }

test "the trial opens from the welcome, and closes as the help does" {
  tab = opened()
  tab.click("Try a coat")
  expect slider_reading(tab) == "0 0 40" and text_of(tab, ".trial button") == "Close"
  tab.click("Close")
  expect not shows_trial(tab)
  tab.press("t")
  expect shows_trial(tab)
  tab.press("escape")
  expect not shows_trial(tab)
  tab.press("shift+t")
  expect shows_trial(tab)
  tab.point_at(css("dialog"), -20.0, -20.0)
  tab.pointer_down()
  tab.pointer_up()
  tab.press("ctrl+t")
  wait(3s)
  expect not shows_trial(tab) and tab.is_visible("Begin the autumn")
  expect text_of(tab, "#date") == "1 November, morning"
}

test "the welcome and the help both mention the trial" {
  tab = open_tab("/")
  tab.resize(568, 320)
  expect holds(tab.bounding_box(css(".notice")), tab.bounding_box("Begin the autumn"))
  tab.click("Try a coat first")
  expect shows_trial(tab)
  tab.click("Close")
  tab.click("How to play")
  expect tab.has_text(css("dialog"), "“Try a coat”, or T")

  // It doesn't open on top of the help.
  tab.press("t")
  expect not shows_trial(tab)
}

test "the keys, the mouse and a finger move the slider, and only the trial's picture changes" {
  tab = open_tab("/")
  tab.press("t")
  for _ in 0..7 { tab.press("right") }
  tab.press("left")
  expect text_of(tab, ".trial header p") == "6 of 40 patches white"

  // These are her ear and her back.
  expect shade_at(tab, ".trial canvas", 0.606, 0.18) == :white
  expect shade_at(tab, ".trial canvas", 0.4, 0.55) == :brown

  box = tab.bounding_box(slider)
  tab.point_at(slider, box.width - 2.0, box.height / 2.0)
  tab.pointer_down()
  tab.pointer_up()
  expect text_of(tab, "#trial-count") == "40 of 40"
  expect shade_at(tab, ".trial canvas", 0.4, 0.55) == :white
  tab.tap(slider)
  expect text_of(tab, "#trial-count") == "20 of 40"

  tab.click("Close")
  expect white_count(tab) == 0 and shade_at(tab, "#portrait", 0.4, 0.55) == :brown
  tab.press("t")
  expect slider_reading(tab) == "0 0 40"
}

test "the trial pauses, which drops waiting taps, and its slider goes no lower than her count" {
  tab = begun(frame_rate: every_tick)
  tap_times(tab, 5, 100ms)
  wait(600ms)
  tab.press("t")
  tab.press("left")
  expect white_count(tab) == 2 and slider_reading(tab) == "2 2 40"

  // The game can't be resumed from behind the dialog.
  tab.press("p")
  tab.click("Close")
  tab.click("Resume")
  wait(3s)
  expect white_count(tab) == 2
}

test "a key that's left over from molting doesn't close the trial" {
  tab = begun()
  key = each("space", "enter")
  tab.key_down(key)
  tab.click("Try a coat")
  tab.key_repeat(key)
  tab.key_up(key)
  expect shows_trial(tab)
}

test "going back to another hillside closes the trial" {
  tab = open_tab("/")
  tab.click("Another hillside")
  tab.click("Try a coat")
  tab.back()
  expect not shows_trial(tab) and text_of(tab, "#share") == "Hillside 1"
}

test "the trial opens over a hawk's view, unless that hawk ended the autumn" {
  set_time_limit(120s)
  tab = begun(device: :small_window)
  tab.press("f")

  // A hare who turns white at once is caught by the fifth hawk.
  for hawk in 1..=5 {
    tab.key_down("space")
    expect becomes_true(10s, () => shows_hawk(tab))
    tab.key_up("space")
    tab.press("t")
    expect shows_trial(tab) == (hawk < 5)
    tab.press("escape")
    tab.click("Go on")
  }

  wait(1s)
  tab.press("t")
  expect text_of(tab, "#headline") == "Caught on 8 November"
  expect not shows_trial(tab) and tab.is_disabled("Try a coat")
}
