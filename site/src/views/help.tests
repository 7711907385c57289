import test_tabs { css, open_tab, wait }
import ../helpers { begun, holds, text_of }

with test_tabs

test "the help pauses the game" {
  tab = begun()
  tab.click("How to play")
  wait(5s)
  expect tab.has_text(css("dialog"), "If 4 stand out it looks again, and if 10 do it dives.")
  expect tab.has_text(css("dialog"), "A tap turns one patch, and quick taps wait their turn.")
  expect tab.has_text(css("dialog"), "Faster quickens the molt too")
  expect tab.has_text(css("dialog"), "Press “Take back”, or Backspace, within two seconds")
  tab.click("Close")
  expect tab.is_visible("Paused") and text_of(tab, "#date") == "1 November, morning"
}

test "all of the help shows at once on a laptop" {
  tab = open_tab("/")
  tab.resize(1280, 720)
  tab.click("How to play")
  dialog = tab.bounding_box(css("dialog"))
  expect tab.bounding_boxes(css("dialog :is(h2, dd, button)")).all(box => holds(dialog, box))
  expect not tab.bounding_box(css("dialog dl")).overlaps(tab.bounding_box(css("dialog footer")))
}
