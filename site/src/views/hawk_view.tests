import random
import test_tabs { BoundingBox, BrowserTab, becomes_true, css, wait }
import ../helpers {
  begun, box_to, come_up, every_tick, go_down, holds, in_every_window, molt_for, scroll_page_to,
  scrolled, shade_at, shows_hawk, text_of, white_count,
}
import ../rules/coat { Coat }
import ../rules/season { Season }

with test_tabs

// On the first hillside, a hawk comes after 16.8 seconds. She's in the long grass then, on bare
// ground, with her ears, face and back showing.

test "a hawk's view marks the white fur that gave her away, and costs her an escape" {
  tab = begun()
  molt_for(tab, 9s)
  wait(8500ms)
  expect white_count(tab) == 22 and text_of(tab, "#escapes") == "2 escapes left"
  expect text_of(tab, ".hawk-view h2") == "A narrow escape"
  expect text_of(tab, ".hawk-view .figures") == "12 of 21 exposed patches stood out"
  expect tab.count(css(".gauge .lit")) == 12 and tab.count(css(".escapes .spent")) == 1

  // These are her cheek, her back, and the ground above her back.
  expect shade_at(tab, ".hawk-view canvas", 0.672, 0.52) == :marked
  expect shade_at(tab, ".hawk-view canvas", 0.43, 0.46) == :brown
  expect shade_at(tab, ".hawk-view canvas", 0.415, 0.203) == :brown
}

test "a hawk's view says what its ring of dots is, and has room to on any screen" {
  set_time_limit(120s)
  tab = begun()
  tab.set_reduced_motion(true)
  molt_for(tab, 9s)
  wait(8500ms)
  for (width, height) in [(320, 568), (390, 800), (568, 320), (844, 390), (961, 577), (1280, 800)] {
    tab.resize(width, height)
    expect tab.is_visible("The ring of dots is the ground that the hawk compares her with.")
    expect holds(tab.bounding_box(css("#hill")), tab.bounding_box(css(".hawk-view")))
  }
}

// Names what can't be seen whole, of the hawk's picture, its verdict and the molt button.
fn out_of_sight(tab: BrowserTab, screen: BoundingBox) -> List<Text> {
  veil = tab.bounding_box(css(".veil"))
  covers = tab.bounding_boxes(css(".molt, .notice"))
  var found = List<Text>()
  for part in ["canvas", "h2"] {
    box = tab.bounding_box(css(".hawk-view {part}"))
    if holds(screen, box) and holds(veil, box) and not covers.any(cover => cover.overlaps(box)) {
      // This fails if anything else lies over it.
      tab.point_at(css(".hawk-view {part}"), box.width / 2.0, box.height / 2.0)
    } else {
      found.push(part)
    }
  }

  button = tab.bounding_box(css("#hold"))
  if not holds(screen, button) or button.overlaps(veil) { found.push("the molt button") }
  found
}

test "a hawk's view is seen from the foot of the page, which stays where it was" {
  set_time_limit(120s)
  (holds_button, white_in_view, white_after) = each((false, 0, 0), (true, 3, 8))
  tab = begun(device: :phone(320, 568))
  scroll_page_to(tab, 9999.0)
  place = scrolled(tab)
  wait(15s)
  tab.set_frame_rate(every_tick)
  wait(400ms)
  if holds_button { go_down(tab, :finger) }
  wait(1600ms)
  expect text_of(tab, ".hawk-view h2") == "Unseen" and white_count(tab) == white_in_view
  expect out_of_sight(tab, box_to(320.0, 568.0)) == []

  while shows_hawk(tab) { wait(50ms) }
  expect place > 200.0 and scrolled(tab) == place
  wait(2s)
  if holds_button { come_up(tab, :finger) }
  wait(1s)
  expect white_count(tab) == white_after
}

// A paused view lasts long enough to try them all, and has the pause card to keep clear of too.
test "a hawk's picture and verdict are in sight in any window, wherever it's scrolled" {
  set_time_limit(240s)
  tab = begun(device: :phone(390, 664))
  tab.set_reduced_motion(true)
  molt_for(tab, 9s)
  wait(8500ms)
  tab.press("p")
  expect text_of(tab, ".hawk-view h2") == "A narrow escape"

  var rng = random.new(1)
  found = in_every_window(
    tab,
    screen => {
      var unseen = List<Text>()
      for down in [0, rng.between(1, 400), 9999] {
        tab.scroll_by(css(".veil"), 0.0, F64(down))
        scroll_page_to(tab, F64(down))
        for part in out_of_sight(tab, screen) { unseen.push("{part}, {down} down") }
      }

      unseen
    },
    also: [(568, 568), (640, 360), (667, 375), (844, 340)],
  )

  expect found == []
}

test "every hawk of an autumn is seen wherever the player has scrolled, and leaves them there" {
  set_time_limit(240s)
  (width, height) = each((320, 568), (568, 320))
  tab = begun(device: :phone(width, height))
  tab.set_reduced_motion(true)
  tab.press("f")
  var rng = random.new(1)
  for hawk in 1..=13 {
    scroll_page_to(tab, F64(rng.between(0, 900)))

    // The daily round's words wrap as the snow changes, and the browser scrolls to make up for
    // that.
    var place = scrolled(tab)
    while not shows_hawk(tab) {
      place = scrolled(tab)
      wait(250ms)
    }

    if hawk % 4 == 0 { tab.press("p") }
    expect out_of_sight(tab, box_to(F64(width), F64(height))) == []
    if hawk % 4 == 0 { tab.tap("Resume") }
    if hawk % 3 == 0 { tab.tap("Go on") }
    expect becomes_true(5s, () => not shows_hawk(tab))

    // The last one catches her, and the page goes to the ending.
    if hawk < 13 { expect scrolled(tab) == place }
  }
}

test "time and the molt stand still during a hawk's view, and then go on" {
  tab = begun()
  wait(17500ms)
  expect text_of(tab, ".hawk-view h2") == "Unseen" and text_of(tab, "#escapes") == "3 escapes left"
  tab.key_down("space")
  wait(2s)
  expect white_count(tab) == 0 and text_of(tab, "#date") == "3 November, morning"
  wait(2s)
  expect tab.count(css(".hawk-view")) == 0 and white_count(tab) > 0
}

test "a hawk's view can be paused, or cut short" {
  tab = begun()
  wait(17500ms)
  tab.click("Pause")
  wait(6s)
  expect tab.count(css(".hawk-view")) == 1
  tab.click("Go on")
  wait(1s)
  expect tab.count(css(".hawk-view")) == 0 and text_of(tab, "#date") == "3 November, noon"
}

test "a hawk on mottled ground lets some white patches blend in" {
  set_time_limit(120s)
  tab = begun()
  for _ in 0..4 {
    tab.press("space")
    wait(1s)
  }

  expect becomes_true(50s, () => text_of(tab, ".hawk-view small").ends_with("5 November, noon"))
  expect white_count(tab) == 4 and text_of(tab, ".hawk-view h2") == "Unseen"
  expect text_of(tab, ".hawk-view .figures") == "3 of 12 exposed patches stood out"
}

// README.md's verdicts, where `dives` counts the ones before this hawk.
table headline_for(glare: Int, dives: Int) -> Str {
  0..=3 | _ => "Unseen"
  4..=9 | _ => "A second look"
  _     | 3 => "Caught"
  _     | _ => "A narrow escape"
}

test "every hawk's verdict is the same in its view, the round, the diary and the ending" {
  set_time_limit(240s)
  (turns_white, ending, totals, marks) = each(
    (true, "She saw the winter in, just", "11 | 2 | 3", [11, 2, 3]),
    (false, "Caught on 22 November", "5 | 7 | 3", [5, 7, 4]),
  )

  season = Season(999_999)
  tab = begun(address: "/?hill=999999", device: :small_window)
  tab.press("f")

  var headlines = List<Text>(), figures = List<Text>(), dives = 0
  for hawk, rest in season.hawk_rests {
    // She's brown for two hawks, has five white patches for the third, and may then turn white.
    if hawk == 2 {
      for _ in 0..5 { tab.press("space") }
    }

    if hawk == 3 and turns_white { tab.key_down("space") }
    expect becomes_true(10s, () => tab.count(css(".hawk-view")) == 1)

    sight = season.sight_at(end_of(rest), Coat.with_white(white_count(tab)))
    glare = sight.glare()
    headlines.push(headline_for(glare, dives))
    figures.push("{glare} of {sight.exposed_count()} exposed patches stood out")
    if glare >= 10 { dives += 1 }

    when = "{rest / 3 + 1} November, {["morning", "noon", "evening"][rest % 3]}"
    expect text_of(tab, "#date") == when and text_of(tab, ".hawk-view small").ends_with(when)
    expect text_of(tab, ".hawk-view h2") == headlines[hawk]
    expect text_of(tab, ".hawk-view .figures") == figures[hawk]
    expect tab.count(css(".gauge .lit")) == min(glare, 15)
    expect tab.count(css(".escapes .spent")) == min(dives, 3)
    expect text_of(tab, "[aria-current=true] .advice small").starts_with("{glare} stand")
    expect tab.texts(css(".diary strong")) == headlines.reversed()
    tab.click("Go on")
  }

  expect becomes_true(10s, () => text_of(tab, "#headline") == ending)
  expect text_of(tab, ".ending dd") == totals
  chart = ["unseen", "second_look", "dive"].map(name => tab.count(css(".hawk.outcome-{name}")))
  expect chart == marks

  // The ending hasn't changed what's said of any hawk.
  for i, headline in headlines {
    tab.click(css(".diary li:nth-last-child({i + 1}) button"))
    expect text_of(tab, "dialog h2") == headline and text_of(tab, "dialog .figures") == figures[i]
    tab.click("Close")
  }
}
