import test_tabs { wait }
import ./helpers { begun, molt_for, opened, text_of, white_count }

with test_tabs

test "the clock waits for the player, and then goes through the days" {
  tab = opened()
  wait(3s)
  expect text_of(tab, "#date") == "1 November, morning" and tab.is_disabled("Hold to molt")
  tab.click("Begin the autumn")
  wait(3s)
  expect text_of(tab, "#date") == "1 November, noon"
  wait(5s)
  expect text_of(tab, "#date") == "2 November, morning"
  expect text_of(tab, "#days-left") == "23 days to winter" and white_count(tab) == 0
}

test "Faster speeds up the days and the molt alike" {
  tab = begun()
  wait(1s)
  tab.press("f")
  molt_for(tab, 4s)
  expect text_of(tab, "#date") == "2 November, noon" and white_count(tab) == 25
  tab.click("Faster")
  molt_for(tab, 2s)
  expect white_count(tab) == 30
}
