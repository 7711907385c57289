import test_tabs { becomes_true, css, wait }
import ../helpers { begun, molt_for, shade_at, text_of, white_count }

with test_tabs

// On the first hillside, a hawk comes after 16.8 seconds. She's in the long grass then, on bare
// ground, with her ears, face and back showing.

test "a hawk's view marks the white fur that gave her away, and costs her an escape" {
  tab = begun()
  molt_for(tab, 9s)
  wait(8500ms)
  expect white_count(tab) == 22 and text_of(tab, "#escapes") == "2 escapes left"
  expect text_of(tab, ".hawk-view h2") == "A narrow escape"
  expect text_of(tab, ".hawk-view .figures") == "12 of 21 exposed patches stood out"
  expect tab.count(css(".gauge .lit")) == 12 and tab.count(css(".escapes .spent")) == 1

  // These are her cheek, her back, and the ground above her back.
  expect shade_at(tab, ".hawk-view canvas", 0.672, 0.52) == :marked
  expect shade_at(tab, ".hawk-view canvas", 0.43, 0.46) == :brown
  expect shade_at(tab, ".hawk-view canvas", 0.415, 0.203) == :brown
}

test "time and the molt stand still during a hawk's view, and then go on" {
  tab = begun()
  wait(17500ms)
  expect text_of(tab, ".hawk-view h2") == "Unseen" and text_of(tab, "#escapes") == "3 escapes left"
  tab.key_down("space")
  wait(2s)
  expect white_count(tab) == 0 and text_of(tab, "#date") == "3 November, morning"
  wait(2s)
  expect tab.count(css(".hawk-view")) == 0 and white_count(tab) > 0
}

test "a hawk's view can be paused, or cut short" {
  tab = begun()
  wait(17500ms)
  tab.click("Pause")
  wait(6s)
  expect tab.count(css(".hawk-view")) == 1
  tab.click("Go on")
  wait(1s)
  expect tab.count(css(".hawk-view")) == 0 and text_of(tab, "#date") == "3 November, noon"
}

test "a hawk on mottled ground lets some white patches blend in" {
  set_time_limit(120s)
  tab = begun()
  for _ in 0..4 {
    tab.press("space")
    wait(1s)
  }

  expect becomes_true(50s, () => text_of(tab, ".hawk-view small").ends_with("5 November, noon"))
  expect white_count(tab) == 4 and text_of(tab, ".hawk-view h2") == "Unseen"
  expect text_of(tab, ".hawk-view .figures") == "3 of 12 exposed patches stood out"
}
