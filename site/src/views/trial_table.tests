import test_tabs { BoundingBox, BrowserTab, becomes_true, css, wait }
import ../helpers {
  begun, failed, holds, in_every_window, opened, play_until, slider, slider_reading, tap_times,
  text_of, white_count,
}

with test_tabs

// On the first hillside, the rows are the long grass, the boulder and the spruce.

fn tried_from_welcome(white: Int) -> BrowserTab {
  tab = opened()
  tab.set_reduced_motion(true)
  tab.click("Try a coat")
  tab.type(slider, "{white}")
  tab
}

// Reads one part of each cell down a column. "Now" is no days ahead.
fn column(tab: BrowserTab, days_ahead: Int, part: Str) -> Text {
  text_of(tab, "td:nth-of-type({days_ahead + 1}) {part}")
}

const depths = ".snow span:first-child"

fn boulder(days_ahead: Int) -> Text { "tr:nth-child(2) td:nth-of-type({days_ahead + 1})" }

fn at_boulder(tab: BrowserTab, days_ahead: Int) -> Text {
  text_of(tab, "{boulder(days_ahead)} :is({depths}, .verdicts, .glare)")
}

test "a brown coat is set against now and the next four days" {
  tab = tried_from_welcome(0)
  expect text_of(tab, "th[scope=col]")
    == "Place | Now | 2 November | 3 November | 4 November | 5 November"
  expect text_of(tab, "th[scope=row]") == "Long grass morning | Boulder noon | Spruce evening"
  expect column(tab, 1, depths) == "0–5 cm | 0–1 cm | 0–6 cm"
  expect column(tab, 1, ".glare") == "0 stand out | 0 stand out | 0 stand out"
  expect column(tab, 1, ".verdicts") == "Hidden | Hidden | Hidden"
  expect column(tab, 2, depths) == "1–18 cm | 6–14 cm | 2–19 cm"
  expect column(tab, 2, ".glare") == "0–21 stand out | 0–12 stand out | 0–16 stand out"
  expect column(tab, 2, ".verdicts") == "Hidden to Danger | Hidden to Danger | Hidden to Danger"
  expect at_boulder(tab, 3) == "7–18 cm | Risky to Danger | 7–12 stand out"
}

test "white ears are hidden in the middle of a range, and the strip shows where" {
  tab = tried_from_welcome(6)
  expect column(tab, 0, ".glare") == "6 stand out | 6 stand out | 0 stand out"
  expect column(tab, 0, ".verdicts") == "Risky | Risky | Hidden"
  expect at_boulder(tab, 4) == "2–16 cm | Hidden to Risky | 0–6 stand out"

  strip = "{boulder(4)} .strip"
  expect tab.name_of(css(strip)) == "From least snow to most: Risky, Hidden, Risky"
  expect tab.count(css("{strip} i")) == 3 and tab.count(css("{strip} .outcome-second_look")) == 2

  // The strip stands for 15 to 164 mm, and the ground round the boulder is mottled from 3 to 8 cm.
  (whole, safe) = (tab.bounding_box(css(strip)), tab.bounding_box(css("{strip} .outcome-unseen")))
  ends = [safe.x, safe.x + safe.width].map(x => 15.0 + (x - whole.x) / whole.width * 150.0)
  expect 25.0 < ends[0] < ends[1] < 85.0
}

test "a coat that can't be grown in time is judged as far as it would have got" {
  tab = tried_from_welcome(40)
  expect column(tab, 0, ".glare") == "21 stand out | 12 stand out | 19 stand out"
  expect column(tab, 1, ".only") == "only 23 by then | only 29 by then | only 35 by then"
  expect column(tab, 1, ".glare") == "12 stand out | 12 stand out | 19 stand out"
  expect column(tab, 1, ".verdicts") == "Danger | Danger | Danger"
  expect tab.count(css(".only")) == 3
  expect at_boulder(tab, 2) == "6–14 cm | Hidden | 0–3 stand out"
  tab.type(slider, "29")
  expect text_of(tab, ".only") == "only 23 by then"
}

test "in mid-autumn, the trial starts from her coat and that day's forecast" {
  set_time_limit(120s)
  tab = begun(device: :small_window)
  tap_times(tab, 5, 100ms)
  tab.press("f")
  play_until(tab, "6 November, morning")
  tab.press("t")
  expect slider_reading(tab) == "5 5 40"
  tab.type(slider, "16")
  expect column(tab, 1, depths) == "0–14 cm | 5–10 cm | 1–15 cm"
  expect column(tab, 1, ".glare") == "1–12 stand out | 0–12 stand out | 4 stand out"
  expect column(tab, 1, ".verdicts") == "Hidden to Danger | Hidden to Danger | Risky"
  expect at_boulder(tab, 2) == "7–15 cm | Hidden | 0 stand out"
  expect text_of(tab, "{boulder(0)} {depths}") == "{text_of(tab, ".days li:first-child strong")} cm"

  tab.type(slider, "40")
  tab.type(slider, "5")
  tab.click("Close")
  expect tab.is_visible("Paused") and white_count(tab) == 5
  expect text_of(tab, ".diary li:last-child small") == "3 November, morning"
  expect tab.has_text(css(".diary li:last-child"), "my white ears showed against the bare earth")
}

test "the columns run out as winter comes" {
  set_time_limit(240s)
  tab = begun(device: :small_window)
  tap_times(tab, 3, 100ms)
  tab.press("f")
  play_until(tab, "15 November, morning")
  tab.key_down("space")
  play_until(tab, "23 November, morning")
  tab.key_up("space")
  tab.press("t")
  expect slider_reading(tab) == "40 40 40" and text_of(tab, ".trial button") == "Close"
  expect text_of(tab, "th[scope=col]") == "Place | Now | 24 November"
  expect column(tab, 1, depths) == "23–30 cm | 28–30 cm | 24–30 cm"
  expect tab.texts(css(".verdicts")) == List.filled(6, "Hidden")
  expect tab.texts(css(".glare")) == List.filled(6, "0 stand out")

  tab.click("Close")
  tab.click("Resume")
  play_until(tab, "24 November, morning")
  tab.press("t")
  expect text_of(tab, "th[scope=col]") == "Place | Now" and tab.count(css("td")) == 3

  tab.click("Close")
  tab.click("Resume")
  expect becomes_true(10s, () => tab.count(css(".ending")) == 1)
  tab.press("t")
  expect tab.count(css("dialog")) == 0
}

const scroller = ".scroller"

fn says_more_below(tab: BrowserTab) -> Bool {
  wait(250ms)
  tab.is_visible("More below")
}

test "the table says that there's more below, until it's scrolled to the end" {
  tab = tried_from_welcome(16)
  expect not says_more_below(tab)
  tab.resize(320, 568)
  expect says_more_below(tab)
  box = tab.bounding_box(css(scroller))
  tab.scroll_by(css(scroller), 0.0, 40.0)
  expect says_more_below(tab)
  tab.scroll_by(css(scroller), 0.0, 500.0)
  expect not says_more_below(tab) and tab.bounding_box(css(scroller)) == box
  tab.scroll_by(css(scroller), 0.0, -20.0)
  expect says_more_below(tab)
  tab.click("Close")
  tab.press("t")
  expect says_more_below(tab)
}

test "as the window and the slider change, the table says that there's more just when there is" {
  set_time_limit(120s)
  tab = tried_from_welcome(0)
  var answers = List<Bool>()
  for (width, height) in [(320, 672), (568, 320), (844, 390), (1024, 768)] {
    tab.resize(width, height)
    for white in [0, 16, 40] {
      tab.type(slider, "{white}")
      answers.push(says_more_below(tab))
      hidden = tab.bounding_box(css("table")).height - tab.bounding_box(css(scroller)).height
      expect answers.last() == (hidden > 1.0)
    }
  }

  // In the first window, the slider alone makes the difference.
  expect answers[..3].has(true) and answers[..3].has(false)
}

// Says what's off the screen, cut off or too small to use.
fn misfits(tab: BrowserTab, screen: BoundingBox) -> List<Text> {
  dialog = tab.bounding_box(css(".trial"))
  controls = tab.bounding_boxes(css(".trial :is(canvas, input, button)"))
  failed([
    ("the dialog", holds(screen, dialog)),
    ("a width", not tab.overflows_horizontally(css("html, .trial, .trial :is(div, th, td)"))),
    ("a control", controls.all(box => holds(dialog, box))),
    ("the table", tab.bounding_box(css(scroller)).height >= 150.0),
  ])
}

test "the trial fits every window that the page does, without scrolling sideways" {
  set_time_limit(120s)
  tab = tried_from_welcome(40)
  tab.click("Aim for this coat")
  tab.click("Try a coat")
  expect tab.count(css(".trial button")) == 3

  // The table turns on its side between these two.
  turning: List<(Int, Int)> = [(576, 900), (577, 900)]
  expect in_every_window(tab, screen => misfits(tab, screen), also: turning) == []
}
