// Turns what the keyboard, the mouse and fingers do into moves in the game.
import browser
import ./clock
import ./play { millis }
import ./rules/game { Game }
import ./rules/presses { Holder }
import ./views/trial

// The bit for a mouse's left button, or for a finger or a pen that's touching.
const main_button = 1

// These two hear the keys from anywhere on the page. During play, Space molts wherever the focus
// is, and Enter still presses the other buttons.
pub fn key_down(event: KeyEvent) {
  claim if Game.press called { event.key == " " and not event.repeat }
  claim Game.press.calls.size <= 1
  claim if Game.take_back called { event.key == "Backspace" and not event.repeat }
  claim Game.take_back.calls.size <= 1
  claim if event.key == "Backspace" { Game.pause never called }

  // While Command is down, a Mac doesn't report that other keys have been let go.
  if event.key == "Meta" { play.release_keys() }
  if is_shortcut(event) { return }
  match event.key {
    // A Space that's left over from play mustn't press whichever button gets the focus next.
    " " if play.phase == :playing or event.repeat => {
      event.prevent_default()
      press_key(event)
    }
    // Some browsers would go Back, which loses the autumn.
    "Backspace" => {
      event.prevent_default()
      if not event.repeat { play.take_back(millis(event.time_stamp)) }
    }
    "p" | "P" if not event.repeat => play.toggle_pause()
    "f" | "F" if not event.repeat => clock.toggle_faster()
    "t" | "T" if not event.repeat => trial.open()
    else => {}
  }
}

pub fn key_up(event: KeyEvent) {
  claim Game.release(holder: Holder.key(event.code)) called

  if event.key == " " and play.phase == :playing { event.prevent_default() }
  play.release(:key(event.code), millis(event.time_stamp))
}

fn is_shortcut(event: KeyEvent) -> Bool { event.ctrl or event.meta or event.alt }

// A key is known by its code, since its name can change while it's down. On a Mac, Option turns
// Space into a no-break space.
pub fn press_key(event: KeyEvent) {
  // No key is held under Command, which would hide its release.
  claim before Game.press(holder: holder) { holder == :key(event.code) and not event.meta }
  claim Game.press.calls.size <= if event.repeat { 0 } else { 1 }

  if event.repeat or is_shortcut(event) { return }
  play.press(:key(event.code), millis(event.time_stamp))
}

pub fn press_pointer(event: PointerEvent) {
  claim before Game.press(holder: holder) { holder == :pointer(event.id) }

  if event.button == 0 { play.press(:pointer(event.id), millis(event.time_stamp)) }
}

pub fn release_pointer(event: PointerEvent) {
  claim Game.release(holder: Holder.pointer(event.id)) called

  play.release(:pointer(event.id), millis(event.time_stamp))
}

// Only a mouse's last button sends pointerup. The others come up in a move, which has a bit for
// each button that's still down.
pub fn release_pointer_if_up(event: PointerEvent) {
  pointer = browser.event_of(event.handle)?.as<browser.PointerEvent>()
    else panic("a move is a pointer's event")
  if (pointer.buttons & main_button) == 0 { release_pointer(event) }
}

// A screen reader or voice control sends a bare click, whose count is 0.
pub fn click(event: PointerEvent) { play.click(event.click_count == 0, millis(event.time_stamp)) }

// A key is never reported if it's let go in another window, under the browser's menu or in a drag.
task pause_when_left {
  // A long touch on the molt button asks for the menu too, but the button prevents it.
  window.on_contextmenu(event => if not event.default_prevented { play.pause() })
  loop {
    await Window.wait_for(["blur", "dragstart"])
    play.pause()
  }
}
