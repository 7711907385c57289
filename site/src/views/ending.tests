import test_tabs { BoundingBox, BrowserTab, becomes_true, css, wait }
import ../helpers {
  begun, box_to, every_fifth_tick, holds, in_every_window, middle_of, molt_for, play_to_the_ending,
  scroll_page_to, tap_and_hold_from, text_of, touch_at, white_count,
}

with test_tabs

fn points_of(tab: BrowserTab, selector: Str) -> List<Text> {
  (tab.attribute(css(selector), "points") else "").split(' ').list().map(point => Text(point))
}

test "a hare who turns white at once is caught, and a new one starts out brown" {
  set_time_limit(120s)
  tab = begun()
  tab.key_down("space")
  wait(55s)
  expect text_of(tab, "#headline") == "Caught on 8 November"
  expect text_of(tab, ".ending dd") == "1 | 0 | 3" and text_of(tab, "#escapes") == "0 escapes left"
  expect tab.texts(css(".diary strong"))[0] == "Caught" and tab.count(css(".outcome-unmet")) == 11
  expect text_of(tab, ".hindsight").contains("hidden from 13 of the 16 hawks")

  // Letting go of the key that was held all this time doesn't press anything.
  tab.key_up("space")

  // Nor does a late tap of either key that molts.
  for key in ["space", "enter"] { tab.press(key) }
  expect text_of(tab, "#headline") == "Caught on 8 November" and tab.count(css("#best")) == 0
  tab.click("Try this autumn again")
  expect white_count(tab) == 0 and text_of(tab, "#date") == "1 November, morning"
  expect text_of(tab, "#escapes") == "3 escapes left" and tab.count(css(".diary li")) == 0
  expect text_of(tab, ".days strong") == "0 | 0–1 | 6–14 | 7–18 | 2–16"
}

test "a hare who molts in two stages sees the winter in, and the chart shows how" {
  set_time_limit(240s)
  tab = begun()
  wait(92s)
  molt_for(tab, 9500ms)
  expect white_count(tab) == 16
  wait(40s)
  molt_for(tab, 70s)
  expect text_of(tab, "#headline") == "The ghost of the hillside"
  expect text_of(tab, ".ending dd") == "13 | 3 | 0"
    and text_of(tab, "#days-left") == "Winter is here"
  expect text_of(tab, ".hindsight") == "Even with hindsight, she couldn't have done better."
  expect tab.count(css(".hawk.outcome-second_look")) == 3

  // The 40th rest ends at x = 320. She had 16 white patches then, and there were 169 mm of snow.
  expect points_of(tab, "polyline.coat")[40] == "320,102"
  expect points_of(tab, "polygon.snow")[40] == "320,83"

  // The eighth hawk came at the end of the 35th rest, and the safest coat had 16 patches for it.
  expect points_of(tab, "polyline.safest")[7..9] == ["250,150", "285,102"]

  // The score is remembered, for this hillside alone.
  tab.reload()
  expect text_of(tab, "#best") == "Your best here: unseen by 13 hawks, with 0 narrow escapes."
  tab.click("Another hillside")
  expect tab.count(css("#best")) == 0
}

// The first of these is README.md's example.
test "an autumn that's tried again becomes the best only if it goes better" {
  set_time_limit(360s)
  tab = begun(device: :small_window)
  for (taps, day, headline, totals, escapes_of_best) in [
    (3, 17, "She saw the winter in", "12 | 3 | 1", "1 narrow escape"),
    (0, 15, "She saw the winter in, just", "12 | 2 | 2", "1 narrow escape"),
    (3, 15, "The ghost of the hillside", "12 | 4 | 0", "0 narrow escapes"),
  ] {
    tap_and_hold_from(tab, taps, day)
    play_to_the_ending(tab)
    tab.key_up("space")
    expect text_of(tab, "#headline") == headline and text_of(tab, ".ending dd") == totals
    expect text_of(tab, "#best") == "Your best here: unseen by 12 hawks, with {escapes_of_best}."
    tab.click("Try this autumn again")
    tab.click("Begin the autumn")
  }
}

test "the ending stays while the player taps on, and then one touch leaves it" {
  set_time_limit(240s)
  (width, height) = each((390, 664), (320, 568), (375, 667), (768, 1024))
  (apart, way_out) = each((400ms, "Try this autumn again"), (1s, "Another hillside"))
  tab = begun(device: :phone(width, height))
  thumb = middle_of(tab.bounding_box("Hold to molt"))
  wait(165s)
  expect becomes_true(15s, () => text_of(tab, ".hawk-view h2") == "Caught")
  for _ in 0..10000 / apart.ms() {
    touch_at(tab, thumb)
    wait(apart)
  }

  expect text_of(tab, "#headline") == "Caught on 19 November" and tab.address() == "/"
  expect tab.count(css(".diary li")) == 13

  wait(2s)
  touch_at(tab, middle_of(tab.bounding_box(way_out)))
  expect tab.is_visible("Begin the autumn") and text_of(tab, "#date") == "1 November, morning"
  expect (tab.address() == "/") == (way_out == "Try this autumn again")
}

// Where the molt button is, with the page at its top and at its foot.
fn places_of_molt_button(tab: BrowserTab) -> List<BoundingBox> {
  var places = List<BoundingBox>()
  for down in [0.0, 9999.0] {
    scroll_page_to(tab, down)
    (bar, box) = (tab.bounding_box(css(".molt")), tab.bounding_box(css("#hold")))
    places.push(box)

    // This fails if anything lies over the button.
    (x, y) = middle_of(box)
    tab.point_at(css(".molt"), x - bar.x, y - bar.y)
  }

  places
}

// A page scrolls by whole pixels, so what's at its foot may be part of a pixel off.
fn is_same_place(a: BoundingBox, b: BoundingBox) -> Bool {
  [a.x - b.x, a.y - b.y, a.width - b.width, a.height - b.height].all(gap => gap.abs() < 1.0)
}

test "however an autumn ends, the molt button is still where it was, in any window" {
  set_time_limit(360s)
  tab = begun(device: :phone(390, 664))
  during_play = in_every_window(tab, _ => places_of_molt_button(tab))

  // She turns white at once, or else when she has no escapes left.
  for (escapes, headline) in [("3", "Caught on 8 November"), ("0", "She saw the winter in, just")] {
    tab.resize(320, 568)
    tab.reload()
    tab.set_frame_rate(every_fifth_tick)
    tab.tap("Begin the autumn")
    tab.press("f")
    expect becomes_true(150s, () => text_of(tab, "#escapes") == "{escapes} escapes left")
    tab.key_down("space")
    play_to_the_ending(tab)
    tab.key_up("space")
    expect text_of(tab, "#headline") == headline

    // Even on the smallest phone, it comes with its headline and its buttons clear of the molt bar.
    clear = box_to(320.0, tab.bounding_box(css(".molt")).y)
    expect tab.bounding_boxes(css(".ending :is(h2, button)")).all(box => holds(clear, box))

    var moved = List<Text>()
    for i, (window, box) in in_every_window(tab, _ => places_of_molt_button(tab)) {
      if not is_same_place(box, during_play[i].1) { moved.push(window) }
    }

    expect moved == []
  }
}
