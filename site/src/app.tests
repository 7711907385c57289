import random
import test_tabs { BoundingBox, BrowserTab, css, open_tab, wait }
import ./helpers {
  Means, aim_for, begun, come_up, failed, go_down, holds, in_every_window, molt_for, opened,
  shows_hawk, text_of, white_count,
}

with test_tabs

test "the clock waits for the player, and then goes through the days" {
  tab = opened()
  wait(3s)
  expect text_of(tab, "#date") == "1 November, morning" and tab.is_disabled("Hold to molt")
  tab.click("Begin the autumn")
  wait(3s)
  expect text_of(tab, "#date") == "1 November, noon"
  wait(5s)
  expect text_of(tab, "#date") == "2 November, morning"
  expect text_of(tab, "#days-left") == "23 days to winter" and white_count(tab) == 0
}

test "she molts while Space or Enter is held, and stops when it's let go" {
  tab = begun()
  key = each("space", "enter")
  wait(1s)
  tab.key_down(key)
  wait(2s)
  tab.key_up(key)
  expect white_count(tab) == 5 and tab.count(css(".meter .white")) == 5
  wait(2s)
  expect white_count(tab) == 5 and text_of(tab, ".meter .turning") == "ears"
}

test "a press that's let go outside the button still ends" {
  tab = begun()
  wait(1s)
  tab.point_at("Hold to molt", 20.0, 20.0)
  tab.pointer_down()
  wait(2s)
  tab.point_at(css("h1"), 5.0, 5.0)
  tab.pointer_up()
  wait(2s)
  expect white_count(tab) == 5
}

test "a mouse or a finger that moves goes on holding the button" {
  means = each(Means.mouse, Means.finger)
  tab = begun()
  wait(1s)
  go_down(tab, means)
  wait(1s)
  if means == :mouse {
    tab.point_at(css("h1"), 5.0, 5.0)
  } else {
    tab.finger_move(css("h1"), 5.0, 5.0)
  }

  wait(1s)
  come_up(tab, means)
  wait(2s)
  expect white_count(tab) == 5
}

test "with both a finger and a key down, she molts at the same pace until both are up" {
  tab = begun()
  wait(1s)
  tab.finger_down("Hold to molt", 20.0, 20.0)
  tab.key_down("space")
  wait(2s)
  tab.finger_up()
  wait(2s)
  tab.key_up("space")
  wait(1s)
  expect white_count(tab) == 10
}

test "pausing stops the clock, and a key that was down doesn't molt afterward" {
  tab = begun()
  wait(1s)
  tab.key_down("space")
  wait(1s)
  tab.press("p")
  wait(10s)
  expect text_of(tab, "#date") == "1 November, morning" and white_count(tab) == 2
  tab.click("Resume")
  tab.key_repeat("space")
  wait(2s)
  expect text_of(tab, "#date") == "1 November, noon" and white_count(tab) == 2
}

test "leaving the tab pauses the game" {
  tab = begun()
  tab.hide()
  tab.show()
  expect tab.is_visible("Paused")
}

test "the browser's menu pauses the game, but the molt button has none" {
  tab = begun()
  tab.right_click("Hold to molt")
  expect not tab.is_visible("Paused")
  tab.right_click(css("#hill"))
  expect tab.is_visible("Paused")
}

test "Space molts, and doesn't press another button that has the focus" {
  tab = begun()
  wait(1s)
  tab.focus("Pause")
  tab.key_down("space")
  wait(2s)
  tab.key_up("space")
  expect white_count(tab) == 5 and not tab.is_visible("Paused")
}

test "the help pauses the game" {
  tab = begun()
  tab.click("How to play")
  wait(5s)
  expect tab.has_text(css("dialog"), "If 4 stand out it looks again, and if 10 do it dives.")
  expect tab.has_text(css("dialog"), "A tap turns one patch, and quick taps wait their turn.")
  expect tab.has_text(css("dialog"), "Faster quickens the molt too")
  expect tab.has_text(css("dialog"), "Press “Take back”, or Backspace, within two seconds")
  tab.click("Close")
  expect tab.is_visible("Paused") and text_of(tab, "#date") == "1 November, morning"
}

test "all of the help shows at once on a laptop" {
  tab = open_tab("/")
  tab.resize(1280, 720)
  tab.click("How to play")
  dialog = tab.bounding_box(css("dialog"))
  expect tab.bounding_boxes(css("dialog :is(h2, dd, button)")).all(box => holds(dialog, box))
  expect not tab.bounding_box(css("dialog dl")).overlaps(tab.bounding_box(css("dialog footer")))
}

test "on a phone held either way, the hill and the button are both on the screen" {
  (width, height) = each((360, 700), (844, 390), (667, 375))
  tab = begun()
  tab.resize(width, height)
  expect not tab.overflows_horizontally(css("html"))
  for id in ["#hill", "#hold"] {
    box = tab.bounding_box(css(id))
    expect 0.0 <= box.y and box.y + box.height <= F64(height)
  }
}

// Says what's off the screen, cut off or covered while the game is paused.
fn misfits(tab: BrowserTab, screen: BoundingBox) -> List<Text> {
  (hill, button) = (tab.bounding_box(css("#hill")), tab.bounding_box(css("#hold")))
  (trial, back) = (tab.bounding_box("Try a coat"), tab.bounding_box("Take back"))
  count = tab.bounding_box(css(".molt p"))
  meter = tab.bounding_boxes(css(".meter li"))

  // The hill is 1,200 units wide, and the tips of her ears are at most 480 above its foot.
  failed([
    ("the page", not tab.overflows_horizontally(css("html"))),
    ("the top bar", tab.bounding_boxes(css("header > *")).all(box => holds(screen, box))),
    ("the summit", hill.height * 1200.0 >= hill.width * 480.0),
    ("the button", holds(screen, button)),
    (
      "the trial's button",
      holds(screen, trial) and not (meter + [button]).any(box => box.overlaps(trial)),
    ),
    (
      "Take back",
      holds(screen, back) and not (meter + [button, trial, count]).any(box => box.overlaps(back)),
    ),
    ("the buttons' words", not tab.overflows_horizontally(css(".molt button"))),
    ("the meter", not meter.any(box => box.overlaps(button))),
    ("the meter's words", not tab.overflows_horizontally(css(".meter li"))),
    ("the aim", not tab.overflows_horizontally(css(".molt p"))),
    ("the pause card", tab.bounding_boxes(css(".notice button")).all(box => holds(hill, box))),
  ])
}

test "the controls fit a window of any shape, from a small phone's up" {
  set_time_limit(120s)

  // No hillside has a longer name than this one.
  tab = begun(address: "/?hill=999999")
  aim_for(tab, 40)  // This pauses too.
  expect in_every_window(tab, screen => misfits(tab, screen)) == []
}

test "the sound stays off once it's been turned off" {
  tab = open_tab("/")
  expect tab.attribute("Sound", "aria-pressed") == "true"
  tab.click("Sound")
  tab.reload()
  expect tab.attribute("Sound", "aria-pressed") == "false"
}

test "Faster speeds up the days and the molt alike" {
  tab = begun()
  wait(1s)
  tab.press("f")
  molt_for(tab, 4s)
  expect text_of(tab, "#date") == "2 November, noon" and white_count(tab) == 25
  tab.click("Faster")
  molt_for(tab, 2s)
  expect white_count(tab) == 30
}

test "a Space that's still down when the game is paused doesn't resume it" {
  tab = begun()
  tab.key_down("space")
  tab.click("Pause")
  tab.key_repeat("space")
  tab.key_up("space")
  expect tab.is_visible("Paused")
}

test "a key that's left over from molting presses nothing, whichever control stopped play" {
  set_time_limit(120s)
  tab = begun(device: :small_window)
  wait(20500ms)
  key = each("space", "enter")
  for control in ["Pause", "How to play", css(".diary li button")] {
    tab.key_down(key)
    tab.click(control)
    before = tab.screen()
    tab.key_repeat(key)
    tab.key_up(key)
    expect tab.screen() == before

    // A new press of that key does work the button that has the focus.
    if control != "Pause" {
      tab.press(key)
      expect tab.count(css("dialog")) == 0
    }

    tab.click("Resume")
  }
}

test "the molt stops at the Command key, which can keep Space's release from being reported" {
  tab = begun()
  wait(1s)
  tab.key_down("space")
  wait(2s)
  tab.key_down("meta")
  wait(2s)
  expect white_count(tab) == 5
}

test "a quick click or tap whitens exactly one patch" {
  tab = begun()
  tab.click("Hold to molt")
  wait(1s)
  expect white_count(tab) == 1
  tab.tap("Hold to molt")
  wait(1s)
  expect white_count(tab) == 2
}

test "a touch that the browser cancels stops the molt" {
  tab = begun()
  wait(1s)
  tab.finger_down("Hold to molt", 20.0, 20.0)
  wait(2s)
  tab.cancel_touch()
  wait(2s)
  expect white_count(tab) == 5
}

type Errand = pause_key | pause_button | help | leaving | menu | faster | sound | link | trial | aim

// Does something other than molting, and goes back to play.
fn run_errand(tab: BrowserTab, errand: Errand) {
  match errand {
    :pause_key => tab.press("p")
    :pause_button => tab.click("Pause")
    :help => {
      tab.click("How to play")
      tab.click("Close")
    }
    :leaving => {
      tab.hide()
      tab.show()
    }
    :menu => tab.right_click(css("h1"))
    :faster => tab.double_click("Faster")
    :sound => tab.click("Sound")
    :link => tab.click(css("#share"))
    :trial => {
      tab.press("t")
      tab.press("end")
      tab.click("Close")
    }
    :aim => aim_for(tab, white_count(tab) + 1)
  }

  if tab.is_disabled("Hold to molt") { tab.click("Resume") }
}

// A hawk's view would swallow a tap, or keep one waiting.
fn see_off_hawk(tab: BrowserTab) {
  if not shows_hawk(tab) { return }
  tab.click("Go on")
  wait(750ms)
}

// The claims cover a game's methods, but not a handler that puts back an earlier copy of the game.
test "no other control takes a white patch away, or adds one" {
  set_time_limit(120s)
  var errands = Errand.all[..] + Errand.all, rng = random.new(1)
  rng.shuffle(edit errands)
  tab = begun(device: :small_window)
  for taps, errand in errands {
    see_off_hawk(tab)
    tab.press("space")
    wait(750ms)
    see_off_hawk(tab)
    run_errand(tab, errand)
    wait(250ms)
    expect white_count(tab) == taps + 1
  }
}

test "random clicks and keys break nothing" {
  set_time_limit(120s)
  begun().run_random_steps(40)
}
