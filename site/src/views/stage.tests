import test_tabs { BrowserTab, css, wait }
import ../helpers { Shade, begun, molt_for, shade_at }

with test_tabs

// What's drawn at a point on the hill, which is 1,200 units wide and stands on the canvas's bottom.
fn shade_on_hill(tab: BrowserTab, x: F64, y: F64) -> Shade {
  box = tab.bounding_box(css("#hill"))
  shade_at(tab, "#hill", x / 1200.0, 1.0 - (700.0 - y) * box.width / 1200.0 / box.height)
}

test "the hare is drawn in her shelter, in the coat that she has" {
  tab = begun()

  // On each morning she's in the long grass, which is at (570, 440). These are her ear and her
  // back.
  wait(250ms)
  expect shade_on_hill(tab, 608.0, 390.0) == :brown
  molt_for(tab, 4s)
  wait(4750ms)
  expect shade_on_hill(tab, 591.0, 384.0) == :white and shade_on_hill(tab, 554.0, 420.0) == :brown
  expect shade_at(tab, "#portrait", 0.606, 0.18) == :white
  expect shade_at(tab, "#portrait", 0.4, 0.55) == :brown
}

test "snow covers the top of the hill and leaves its foot bare, and then melts" {
  set_time_limit(120s)
  tab = begun()
  wait(250ms)
  expect shade_on_hill(tab, 940.0, 230.0) == :brown

  // On 4 November there are 14 cm, and on the 6th there's 1.
  wait(33s)
  expect shade_on_hill(tab, 940.0, 230.0) == :white and shade_on_hill(tab, 600.0, 660.0) == :brown
  wait(19s)
  expect shade_on_hill(tab, 940.0, 230.0) == :brown
}
