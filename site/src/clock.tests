import test_tabs { BrowserTab, becomes_true, wait }
import ./helpers {
  begun, every_tick, molt_for, opened, play_to_the_ending, play_until, shows_hawk,
  tap_and_hold_from, tap_times, text_of, white_count,
}

with test_tabs

test "the clock waits for the player, and then goes through the days" {
  tab = opened()
  wait(3s)
  expect text_of(tab, "#date") == "1 November, morning" and tab.is_disabled("Hold to molt")
  tab.click("Begin the autumn")
  wait(3s)
  expect text_of(tab, "#date") == "1 November, noon"
  wait(5s)
  expect text_of(tab, "#date") == "2 November, morning"
  expect text_of(tab, "#days-left") == "23 days to winter" and white_count(tab) == 0
}

test "Faster speeds up the days and the molt alike" {
  tab = begun()
  wait(1s)
  tab.press("f")
  molt_for(tab, 4s)
  expect text_of(tab, "#date") == "2 November, noon" and white_count(tab) == 25
  tab.click("Faster")
  molt_for(tab, 2s)
  expect white_count(tab) == 30
}

fn is_faster_on(tab: BrowserTab) -> Bool { tab.attribute("Faster", "aria-pressed") == "true" }

// How long something stays true, in whole frames of twenty a second.
fn time_while(is_true: fn() -> Bool) -> Duration {
  var time = 0s
  while is_true() {
    wait(50ms)
    time += 50ms
  }

  time
}

fn rest_of_day(tab: BrowserTab, day: Int) -> Duration {
  time_while(() => text_of(tab, "#date").starts_with("{day} November"))
}

test "once she's all white, the days go faster by themselves" {
  set_time_limit(240s)
  tab = begun(device: :small_window)
  tap_and_hold_from(tab, 3, 17)
  play_until(tab, "22 November, morning")
  expect text_of(tab, "#hold :is(strong, small)") == "White until spring | The days hurry by"

  tab.set_frame_rate(every_tick)
  play_until(tab, "23 November, morning")
  expect 2850ms <= rest_of_day(tab, 23) <= 2900ms and not is_faster_on(tab)
  play_to_the_ending(tab)
  expect text_of(tab, "#hold") == "White until spring"
}

test "a hawk's view lasts longer if it saw her, and Faster doesn't shorten it" {
  set_time_limit(120s)
  (taps, headline, length) = each((0, "Unseen", 3s), (6, "A second look", 4500ms))
  tab = begun(device: :small_window)
  tap_times(tab, taps, 0s)
  if each(false, true) { tab.press("f") }
  play_until(tab, "3 November, morning")
  tab.set_frame_rate(every_tick)
  expect becomes_true(3s, () => shows_hawk(tab))
  expect text_of(tab, ".hawk-view h2") == headline

  // The frames' times are added up as floats, so the sum may come short and take one more.
  expect length <= time_while(() => shows_hawk(tab)) <= length + 50ms
}

test "P and F do nothing under Alt, and Faster outlasts a pause but not starting over" {
  set_time_limit(120s)
  tab = begun(device: :small_window, frame_rate: every_tick)
  for key in ["alt+p", "alt+f"] { tab.press(key) }
  wait(3s)
  expect text_of(tab, "#date") == "1 November, noon" and not is_faster_on(tab)

  for key in ["f", "p"] { tab.press(key) }
  tab.click("Resume")
  wait(100ms)
  expect is_faster_on(tab)

  tab.press("p")
  tab.click("Start over")
  expect not is_faster_on(tab)
  tab.click("Begin the autumn")
  expect rest_of_day(tab, 1) == 7200ms
}

test "Faster can be turned on at the welcome, and a change of hillside turns it off" {
  tab = opened()
  tab.press("f")
  expect is_faster_on(tab)
  tab.click("Another hillside")
  expect not is_faster_on(tab)
}
