import test_tabs { BoundingBox, BrowserTab, css, wait }
import ../helpers { begun, holds, window_sizes }

with test_tabs

fn shows(tab: BrowserTab, target: Str) -> Bool {
  holds(tab.bounding_box(css("dialog")), tab.bounding_box(target))
}

test "the help opens at its title on a phone, however it was left" {
  set_time_limit(120s)
  (width, height) = each((320, 568), (375, 667), (390, 844), (568, 320))
  tab = begun(device: :phone(width, height))
  (title, first_rule) = (css("dialog h2"), css("dt", text: "Hold to molt"))
  tab.tap("How to play")
  expect shows(tab, title) and shows(tab, first_rule)
  tab.press("escape")
  expect tab.count(css("dialog")) == 0

  tab.tap("How to play")
  tab.scroll_by(css("dialog"), 0.0, 9999.0)
  expect shows(tab, css("dd:last-child")) and not shows(tab, title)
  tab.tap("Close")
  wait(1s)
  tab.tap("How to play")
  expect shows(tab, title) and shows(tab, first_rule)
}

test "every dialog opens at its beginning with Close in sight, in any window" {
  set_time_limit(240s)
  (opener, beginning) = each(
    ("How to play", css("dialog h2")),
    (css(".diary li button"), css("dialog canvas")),
    ("Try a coat", css("dialog header")),
  )

  tab = begun(device: :phone(390, 664))
  tab.set_reduced_motion(true)
  wait(21s)
  var found = List<Text>()
  for (width, height) in window_sizes() {
    tab.resize(width, height)
    tab.click(opener)
    is_covered = tab.bounding_box(css("dialog footer")).overlaps(tab.bounding_box(beginning))
    if is_covered or not shows(tab, beginning) {
      found.push("its beginning at {width} by {height}")
    }

    if not shows(tab, "Close") { found.push("Close at {width} by {height}") }
    tab.press("escape")
  }

  expect found == []
}

test "the welcome begins with its title in sight, in any window" {
  set_time_limit(240s)
  tab = begun(device: :phone(390, 664))

  // A broken link adds a line to it.
  tab.visit("/?hill=0")
  tab.press("enter")
  var found = List<Text>()
  for (width, height) in window_sizes() {
    tab.resize(width, height)
    tab.press("p")
    tab.click("Start over")
    screen = BoundingBox { x: 0.0, y: 0.0, width: F64(width), height: F64(height) }
    (card, title) = (tab.bounding_box(css(".notice")), tab.bounding_box(css(".notice h2")))
    if not holds(screen, title) or not holds(card, title) { found.push("{width} by {height}") }
    tab.press("enter")
  }

  expect found == []
}
