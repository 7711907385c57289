import test_tabs { BrowserTab, css, wait }
import ../helpers { begun, failed, holds, in_every_window }

with test_tabs

fn shows(tab: BrowserTab, target: Str) -> Bool {
  holds(tab.bounding_box(css("dialog")), tab.bounding_box(target))
}

test "the help opens at its title on a phone, however it was left" {
  set_time_limit(120s)
  (width, height) = each((320, 568), (375, 667), (390, 844), (568, 320))
  tab = begun(device: :phone(width, height))
  (title, first_rule) = (css("dialog h2"), css("dt", text: "Hold to molt"))
  tab.tap("How to play")
  expect shows(tab, title) and shows(tab, first_rule)
  tab.press("escape")
  expect tab.count(css("dialog")) == 0

  tab.tap("How to play")
  tab.scroll_by(css("dialog"), 0.0, 9999.0)
  expect shows(tab, css("dd:last-child")) and not shows(tab, title)
  tab.tap("Close")
  wait(1s)
  tab.tap("How to play")
  expect shows(tab, title) and shows(tab, first_rule)
}

test "every dialog opens at its beginning with Close in sight, in any window" {
  set_time_limit(240s)
  (opener, beginning) = each(
    ("How to play", css("dialog h2")),
    (css(".diary li button"), css("dialog canvas")),
    ("Try a coat", css("dialog header")),
  )

  tab = begun(device: :phone(390, 664))
  tab.set_reduced_motion(true)
  wait(21s)
  found = in_every_window(tab, _ => {
    tab.click(opener)
    is_covered = tab.bounding_box(css("dialog footer")).overlaps(tab.bounding_box(beginning))
    unseen = failed([
      ("its beginning", shows(tab, beginning) and not is_covered),
      ("Close", shows(tab, "Close")),
    ])

    tab.press("escape")
    unseen
  })

  expect found == []
}
