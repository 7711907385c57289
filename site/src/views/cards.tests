import test_tabs { css, open_tab }
import ../helpers { begun, failed, holds, in_every_window }

with test_tabs

test "the welcome begins with its title in sight, in any window" {
  set_time_limit(240s)
  tab = begun(device: :phone(390, 664))

  // A broken link adds a line to it.
  tab.visit("/?hill=0")
  tab.press("enter")
  found = in_every_window(tab, screen => {
    tab.press("p")
    tab.click("Start over")
    (card, title) = (tab.bounding_box(css(".notice")), tab.bounding_box(css(".notice h2")))
    tab.press("enter")
    failed([("the title", holds(screen, title) and holds(card, title))])
  })

  expect found == []
}

test "the welcome keeps away from the summit" {
  (seed, side) = each((1, "left"), (4, "right"), (7, "right"))
  tab = open_tab("/?hill={seed}")
  tab.resize(1280, 800)
  (hill, card) = (tab.bounding_box(css("#hill")), tab.bounding_box(css(".notice")))
  (left, right) = (card.x - hill.x, hill.x + hill.width - card.x - card.width)
  expect (left == 16.0, right == 16.0) == (side == "left", side == "right")
}
