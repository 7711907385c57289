import test_tabs { BrowserTab, css, wait }
import ../helpers { begun_on_phone, holds }

with test_tabs

fn shows(tab: BrowserTab, target: Str) -> Bool {
  holds(tab.bounding_box(css("dialog")), tab.bounding_box(target))
}

test "the help opens at its title on a phone, however it was left" {
  set_time_limit(120s)
  (width, height) = each((320, 568), (375, 667), (390, 844), (568, 320))
  tab = begun_on_phone(width, height)
  (title, first_rule) = (css("dialog h2"), css("dt", text: "Hold to molt"))
  tab.tap("How to play")
  expect shows(tab, title) and shows(tab, first_rule)
  tab.press("escape")
  expect tab.count(css("dialog")) == 0

  tab.tap("How to play")
  tab.scroll_by(css("dialog"), 0.0, 9999.0)
  expect shows(tab, css("dd:last-child")) and not shows(tab, title)
  tab.tap("Close")
  wait(1s)
  tab.tap("How to play")
  expect shows(tab, title) and shows(tab, first_rule)
}
