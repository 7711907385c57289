import test_tabs { BoundingBox, BrowserTab, css }
import ./helpers { aim_for, begun, failed, holds, in_every_window }

with test_tabs

test "on a phone held either way, the hill and the button are both on the screen" {
  (width, height) = each((360, 700), (844, 390), (667, 375))
  tab = begun()
  tab.resize(width, height)
  expect not tab.overflows_horizontally(css("html"))
  for id in ["#hill", "#hold"] {
    box = tab.bounding_box(css(id))
    expect 0.0 <= box.y and box.y + box.height <= F64(height)
  }
}

// Says what's off the screen, cut off or covered while the game is paused.
fn misfits(tab: BrowserTab, screen: BoundingBox) -> List<Text> {
  (hill, button) = (tab.bounding_box(css("#hill")), tab.bounding_box(css("#hold")))
  (trial, back) = (tab.bounding_box("Try a coat"), tab.bounding_box("Take back"))
  count = tab.bounding_box(css(".molt p"))
  meter = tab.bounding_boxes(css(".meter li"))

  // The hill is 1,200 units wide, and the tips of her ears are at most 480 above its foot.
  failed([
    ("the page", not tab.overflows_horizontally(css("html"))),
    ("the top bar", tab.bounding_boxes(css("header > *")).all(box => holds(screen, box))),
    ("the summit", hill.height * 1200.0 >= hill.width * 480.0),
    ("the button", holds(screen, button)),
    (
      "the trial's button",
      holds(screen, trial) and not (meter + [button]).any(box => box.overlaps(trial)),
    ),
    (
      "Take back",
      holds(screen, back) and not (meter + [button, trial, count]).any(box => box.overlaps(back)),
    ),
    ("the buttons' words", not tab.overflows_horizontally(css(".molt button"))),
    ("the meter", not meter.any(box => box.overlaps(button))),
    ("the meter's words", not tab.overflows_horizontally(css(".meter li"))),
    ("the aim", not tab.overflows_horizontally(css(".molt p"))),
    ("the pause card", tab.bounding_boxes(css(".notice button")).all(box => holds(hill, box))),
  ])
}

test "the controls fit a window of any shape, from a small phone's up" {
  set_time_limit(120s)

  // No hillside has a longer name than this one.
  tab = begun(address: "/?hill=999999")
  aim_for(tab, 40)  // This pauses too.
  expect in_every_window(tab, screen => misfits(tab, screen)) == []
}

test "random clicks and keys break nothing" {
  set_time_limit(120s)
  begun().run_random_steps(40)
}
