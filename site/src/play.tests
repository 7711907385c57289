import random
import test_tabs { BrowserTab, css, wait }
import ./helpers { begun, shows_hawk, white_count }

with test_tabs

type Errand = pause_key | pause_button | help | leaving | menu | faster | sound | link | trial | aim

// Does something other than molting, and goes back to play.
fn run_errand(tab: BrowserTab, errand: Errand) {
  match errand {
    :pause_key => tab.press("p")
    :pause_button => tab.click("Pause")
    :help => {
      tab.click("How to play")
      tab.click("Close")
    }
    :leaving => {
      tab.hide()
      tab.show()
    }
    :menu => tab.right_click(css("h1"))
    :faster => tab.double_click("Faster")
    :sound => tab.click("Sound")
    :link => tab.click(css("#share"))
    :trial => {
      tab.press("t")
      tab.press("end")
      tab.click("Close")
    }
    :aim => helpers.aim_for(tab, white_count(tab) + 1)
  }

  if tab.is_disabled("Hold to molt") { tab.click("Resume") }
}

// A hawk's view would swallow a tap, or keep one waiting.
fn see_off_hawk(tab: BrowserTab) {
  if not shows_hawk(tab) { return }
  tab.click("Go on")
  wait(750ms)
}

// The claims cover a game's methods, but not a handler that puts back an earlier copy of the game.
test "no other control takes a white patch away, or adds one" {
  set_time_limit(120s)
  var errands = Errand.all[..] + Errand.all, rng = random.new(1)
  rng.shuffle(edit errands)
  tab = begun(device: :small_window)
  for taps, errand in errands {
    see_off_hawk(tab)
    tab.press("space")
    wait(750ms)
    see_off_hawk(tab)
    run_errand(tab, errand)
    wait(250ms)
    expect white_count(tab) == taps + 1
  }
}
