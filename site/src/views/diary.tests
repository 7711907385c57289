import test_tabs { css, wait }
import ../helpers { begun, molt_for, opened, shade_at, text_of }

with test_tabs

test "each hawk is written up, and its view can be opened again as it was" {
  tab = begun()
  expect tab.count(css(".diary .blank")) == 1

  // She's brown for the first hawk, and has white ears and feet under the spruce for the second.
  wait(17500ms)
  tab.click("Go on")
  molt_for(tab, 4250ms)
  wait(1500ms)
  tab.click("Go on")
  expect text_of(tab, ".diary .heading")
    == "A second look 3 November, evening | Unseen 3 November, morning"
  expect tab.texts(css(".diary .story"))[0]
    .starts_with("I lay under the spruce, but my white feet showed")
  expect tab.count(css(".diary .blank")) == 0
    and text_of(tab, ".diary h2 small") == "2 hawks so far"

  tab.click(css(".diary .outcome-unseen button"))
  expect text_of(tab, "dialog .figures") == "0 of 21 exposed patches stood out"

  // Her far ear was still brown then, and so was the ground below her, which has since had snow.
  expect shade_at(tab, "dialog canvas", 0.46, 0.78) == :brown
  expect shade_at(tab, "dialog canvas", 0.665, 0.36) == :brown

  // The game can't be resumed from behind the dialog.
  tab.press("p")
  wait(5s)
  tab.click("Close")
  expect tab.is_visible("Paused") and text_of(tab, "#date") == "3 November, evening"
}

test "going back to another hillside closes a hawk's view that was open" {
  tab = opened()
  tab.click("Another hillside")
  tab.click("Begin the autumn")
  wait(18s)
  tab.click(css(".diary li button"))
  expect tab.count(css("dialog .hawk-view")) == 1
  tab.back()
  expect tab.count(css("dialog .hawk-view")) == 0 and text_of(tab, "#share") == "Hillside 1"
}
