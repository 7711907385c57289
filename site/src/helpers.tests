import random
import test_tabs { BoundingBox, BrowserTab, becomes_true, css, open_blank_tab, wait }

// A small window is quicker to paint, so it suits a long test that doesn't look at the layout.
pub type Device = laptop | small_window | phone(width: Int, height: Int)

// These are frames a second. With fewer frames, a test is quicker and sees less of what happens.
pub const every_tick = 20
pub const every_fifth_tick = 4

// Opens the page at the welcome.
pub fn opened(address: Str = "/", device: Device = :laptop) -> BrowserTab {
  tab = open_blank_tab()
  match device {
    :laptop => {}
    :small_window => tab.resize(844, 390)
    :phone(width, height) => {
      tab.add_touch_screen()
      tab.resize(width, height)
    }
  }

  tab.visit(address)
  tab.set_frame_rate(every_fifth_tick)
  tab
}

// Opens the page, sets the aim if there is one, and begins the autumn.
pub fn begun(
  address: Str = "/",
  device: Device = :laptop,
  frame_rate: Int = every_fifth_tick,
  aim: Int? = none,
) -> BrowserTab {
  tab = opened(address: address, device: device)
  tab.set_frame_rate(frame_rate)
  if aim is some(white) { aim_for(tab, white) }
  if device is :phone(_, _) { tab.tap("Begin the autumn") } else { tab.click("Begin the autumn") }
  tab
}

pub fn text_of(tab: BrowserTab, selector: Str) -> Text { tab.texts(css(selector)).join(" | ") }

pub fn white_count(tab: BrowserTab) -> Int {
  text_of(tab, "#white-count").cut(' ').0.to_int() else panic("the count isn't a number")
}

pub fn waiting_count(tab: BrowserTab) -> Int { tab.count(css(".meter .waiting")) }

// She gets a white patch for every 0.4 seconds.
pub fn molt_for(tab: BrowserTab, time: Duration) {
  tab.key_down("space")
  wait(time)
  tab.key_up("space")
}

pub type Means = space | enter | mouse | finger

pub fn tap(tab: BrowserTab, means: Means) {
  match means {
    :space | :enter => tab.press(means.name)
    :mouse => tab.click("Hold to molt")
    :finger => tab.tap("Hold to molt")
  }
}

pub fn go_down(tab: BrowserTab, means: Means) {
  match means {
    :space => tab.key_down("space")
    :enter => {
      tab.focus("Hold to molt")
      tab.key_down("enter")
    }
    :mouse => {
      tab.point_at("Hold to molt", 20.0, 20.0)
      tab.pointer_down()
    }
    :finger => tab.finger_down("Hold to molt", 20.0, 20.0)
  }
}

pub fn come_up(tab: BrowserTab, means: Means) {
  match means {
    :space | :enter => tab.key_up(means.name)
    :mouse => tab.pointer_up()
    :finger => tab.finger_up()
  }
}

// Returns just after the last tap.
pub fn tap_times(tab: BrowserTab, count: Int, apart: Duration, means: Means = :space) {
  for i in 0..count {
    if i > 0 { wait(apart) }
    tap(tab, means)
  }
}

// Taps ten times a second, and returns a tenth of a second after the last.
pub fn tap_quickly(tab: BrowserTab, count: Int, means: Means = :space) {
  tap_times(tab, count, 100ms, means: means)
  wait(100ms)
}

pub fn says_whitening(tab: BrowserTab) -> Bool {
  text_of(tab, "#hold small").starts_with("Whitening")
}

pub fn shows_hawk(tab: BrowserTab) -> Bool { tab.count(css(".hawk-view")) == 1 }

// Returns within a frame of this date appearing, such as "6 November, morning".
pub fn play_until(tab: BrowserTab, when: Str) {
  expect becomes_true(200s, () => text_of(tab, "#date") == when)
}

pub fn play_to_the_ending(tab: BrowserTab) {
  expect becomes_true(150s, () => tab.count(css(".ending")) == 1)
}

// Taps this many times at once, and then holds Space from the morning of this day in November.
pub fn tap_and_hold_from(tab: BrowserTab, taps: Int, day: Int) {
  tap_times(tab, taps, 0s)
  play_until(tab, "{day} November, morning")
  tab.key_down("space")
}

pub const slider = "White patches"

// The slider's least value, its present one and its greatest.
pub fn slider_reading(tab: BrowserTab) -> Text {
  [
    tab.attribute(slider, "min") else "",
    tab.value(slider),
    tab.attribute(slider, "max") else "",
  ].join(" ")
}

pub fn aim_for(tab: BrowserTab, white: Int) {
  tab.click("Try a coat")
  tab.type(slider, "{white}")
  tab.click("Aim for this coat")
}

fn window_sizes() -> List<(Int, Int)> {
  // These are phones and tablets, and then each side of the sizes at which the layout changes.
  var sizes: List<(Int, Int)> = [(320, 568), (568, 320), (667, 331), (1024, 768), (1024, 1366)]
  sizes.extend([(480, 800), (481, 800), (960, 1080), (961, 1080), (961, 577), (961, 576)])
  sizes.extend([(1056, 700), (1057, 700), (1216, 700), (1217, 700)])
  var rng = random.new(1)
  for _ in 0..15 {
    (short, long) = (rng.between(320, 800), rng.between(568, 1300))
    sizes.extend([(short, long), (long, short)])
  }

  sizes
}

// The part of the window from its top left corner to this point.
pub fn box_to(right: F64, bottom: F64) -> BoundingBox {
  BoundingBox { x: 0.0, y: 0.0, width: right, height: bottom }
}

// Gives the window each of many sizes, and lists all that `look` finds there beside that size.
// `look` is given the screen's box.
pub fn in_every_window<T: Owned>(
  tab: BrowserTab,
  look: fn(BoundingBox) -> List<T>,
  also: List<(Int, Int)> = [],
) -> List<(Text, T)> {
  var found = List<(Text, T)>()
  for (width, height) in window_sizes() + also {
    tab.resize(width, height)
    for finding in take look(box_to(F64(width), F64(height))) {
      found.push(("{width} by {height}", finding))
    }
  }

  found
}

// Names the checks that didn't pass.
pub fn failed(checks: [(Str, Bool)]) -> List<Text> {
  checks.filter(((_, has_passed)) => not has_passed).map(((name, _)) => Text(name))
}

pub fn holds(outer: BoundingBox, inner: BoundingBox) -> Bool {
  outer.x <= inner.x
    and inner.x + inner.width <= outer.x + outer.width
    and outer.y <= inner.y
    and inner.y + inner.height <= outer.y + outer.height
}

// Scrolls the page, and not a box inside it, to this many pixels from its top or else to its foot.
pub fn scroll_page_to(tab: BrowserTab, down: F64) {
  tab.scroll_by(css(".molt"), 0.0, down - scrolled(tab))
}

pub fn scrolled(tab: BrowserTab) -> F64 { -tab.bounding_box(css("html")).y }

pub fn middle_of(box: BoundingBox) -> (F64, F64) {
  (box.x + box.width / 2.0, box.y + box.height / 2.0)
}

// Touches whatever is at this point of the window, without scrolling to it.
pub fn touch_at(tab: BrowserTab, point: (F64, F64)) {
  game = tab.bounding_box(css(".game"))
  tab.finger_down(css(".game"), point.0 - game.x, point.1 - game.y)
  tab.finger_up()
}

pub type Shade = white | brown | marked | other

// What's drawn at a point in a canvas, which is given as fractions of its width and height.
pub fn shade_at(tab: BrowserTab, selector: Str, across: F64, down: F64) -> Shade {
  box = tab.bounding_box(css(selector))
  color = tab.color_at(css(selector), box.width * across, box.height * down)
  if color.r > 230 and color.r - color.b > 25 { return :marked }
  if min(color.r, color.b) > 205 { return :white }
  if color.r > color.g > color.b and color.r - color.b > 40 { :brown } else { :other }
}
