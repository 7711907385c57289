import test_tabs { css, open_tab, wait }
import ../helpers { begun, play_until, tap_and_hold_from, text_of }

with test_tabs

// On the first hillside, the snow at noon from 2 November on is 0, 8, 14, 7, 1, 8 and 12 cm deep.

test "the forecast gives a range for each of the next four days, and draws it" {
  tab = open_tab("/")
  expect text_of(tab, ".days small") == "Now | 2 Nov | 3 Nov | 4 Nov | 5 Nov"
  expect text_of(tab, ".days strong") == "0 | 0–1 | 6–14 | 7–18 | 2–16"

  // The hill is 46 units high, which stands for 27 cm.
  third = ".days li:nth-child(3)"
  expect tab.attribute(css("{third} .certain"), "points") == "26,2 34,2 39,12 21,12"
  expect tab.attribute(css("{third} .possible"), "points") == "26,2 34,2 47,25 13,25"

  // Half of the ground around the long grass, her first stop, is white at 13 cm.
  expect tab.attribute(css("{third} circle:first-of-type"), "cy") == "24"
}

test "the forecast moves on and narrows, and the snow arrives" {
  tab = begun()
  wait(16500ms)
  expect text_of(tab, ".days small") == "Now | 4 Nov | 5 Nov | 6 Nov | 7 Nov"
  expect text_of(tab, ".days strong") == "4 | 11–16 | 4–12 | 0–7 | 0–12"
}

test "the forecast runs out as winter comes" {
  set_time_limit(240s)
  tab = begun(device: :small_window)
  tap_and_hold_from(tab, 3, 17)
  play_until(tab, "22 November, morning")
  expect text_of(tab, ".days :is(small, .winter)") == "Now | 23 Nov | 24 Nov | Winter"
  expect text_of(tab, ".days strong") == "30 | 29–30 | 27–30"

  // The top bar has room for the days that are left only in a wide window.
  play_until(tab, "24 November, morning")
  tab.resize(1280, 800)
  expect text_of(tab, ".days :is(small, strong, .winter)") == "Now | 30 | Winter"
  expect tab.is_visible("1 day to winter")
}
