import test_tabs { css }
import ../helpers { begun, failed, holds, in_every_window }

with test_tabs

test "the welcome begins with its title in sight, in any window" {
  set_time_limit(240s)
  tab = begun(device: :phone(390, 664))

  // A broken link adds a line to it.
  tab.visit("/?hill=0")
  tab.press("enter")
  found = in_every_window(tab, screen => {
    tab.press("p")
    tab.click("Start over")
    (card, title) = (tab.bounding_box(css(".notice")), tab.bounding_box(css(".notice h2")))
    tab.press("enter")
    failed([("the title", holds(screen, title) and holds(card, title))])
  })

  expect found == []
}
