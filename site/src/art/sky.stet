// The sky, the far mountains, and whatever is falling.
import browser
import math { pi }
import random { Rng }
import ../rules/calendar { last_tick, rests_per_day, ticks_per_rest }
import ../rules/noise { Noise, blend, ease }
import ../rules/weather { Weather }
import ./land
import ./point { Point, at, between }
import ./sketch { Pen, Sketch, add_oval, add_polygon, fill }

data Color { red: F64, green: F64, blue: F64 }
Color is vector

fn rgb(red: F64, green: F64, blue: F64) -> Color { Color { red, green, blue } }
fn Color.mixed(self, other: Color, part: F64) -> Color { self + (other - self) * part }

fn Color.css(self, opacity: F64 = 1.0) -> Text {
  "rgb({@red.round()} {@green.round()} {@blue.round()} / {opacity.to_fixed(3)})"
}

// Each of these runs from 0 to 1. `hour` does that once a day, from dawn to dusk.
pub data Light { hour: F64, snowfall: F64, snow_cover: F64 }

pub fn light_at(weather: Weather, now: F64) -> Light {
  depth_after = [-20.0, 0.0, 20.0].map(ticks => {
    F64(weather.depth_at((now + ticks).to_int_clamped(0, last_tick)))
  })

  Light {
    hour: (now / F64(ticks_per_rest * rests_per_day)).floor_mod(1.0),
    snowfall: ease((depth_after[2] - depth_after[0]) / 24.0),
    snow_cover: ease(depth_after[1] / 160.0),
  }
}

// How near it is to dawn or dusk.
fn Light.twilight(self) -> F64 { (1.0 - (@hour * pi).sin()).powi(2) }

pub type Sky { ridges: List<Sketch>, clouds: List<Path2D>, flakes: List<Point> }

pub fn Sky.new(edit rng: Rng) -> Sky {
  Sky {
    ridges: [
      sketch_ridge(150.0, 90.0, "#93a2bd", "#dfe6f3", edit rng),
      sketch_ridge(235.0, 48.0, "#6f7f9b", "#bcc9de", edit rng),
    ],
    clouds: List.filled_by(6, i => cloud_at(130.0 - 50.0 * F64(i), edit rng)),
    flakes: List.filled_by(260, _ => at(rng.float(), rng.float())),
  }
}

fn sketch_ridge(level: F64, height: F64, rock: Str, snow: Str, edit rng: Rng) -> Sketch {
  noise = Noise.roll(edit rng)
  crest = List.filled_by(121, i => {
    x = F64(i)
    peaks = 1.0 - 2.0 * noise.at(x / 19.0, 0.0).abs()
    at(x * 10.0, level - height * peaks * 0.7 + 7.0 * noise.at(x / 2.5, 3.0))
  })

  var ridge = Sketch()
  add_polygon(ridge.fill(rock), crest + [at(land.width, 380.0), at(0.0, 380.0)])
  hem = crest.reversed()
    .map(top => top + at(0.0, height * (0.6 + 0.35 * noise.at(top.x / 30.0, 9.0))))
  add_polygon(ridge.snow(color: snow), crest + hem)
  ridge
}

fn cloud_at(y: F64, edit rng: Rng) -> Path2D {
  path = Path2D()
  for _ in 0..6 {
    middle = at(between(edit rng, -90.0, 90.0), y + between(edit rng, -11.0, 11.0))
    add_oval(path, middle, between(edit rng, 50.0, 110.0), between(edit rng, 6.0, 12.0))
  }

  path
}

// `top` is the y of the canvas's top edge.
pub fn Sky.draw(self, pen: Pen, light: Light, top: F64, drift: F64) {
  gray = rgb(142.0, 153.0, 174.0)
  zenith = rgb(118.0, 164.0, 205.0).mixed(rgb(104.0, 122.0, 174.0), light.twilight())
  horizon = rgb(226.0, 232.0, 230.0).mixed(rgb(248.0, 197.0, 156.0), light.twilight())
  air = pen.create_linear_gradient(0, min(top, 0.0), 0, 230)
  air.add_color_stop(0, zenith.mixed(gray, light.snowfall * 0.85).css())
  air.add_color_stop(1, horizon.mixed(gray * 1.3, light.snowfall * 0.85).css())
  pen.fill_style = air
  pen.fill_rect(0, top, land.width, 380.0 - top)

  draw_sun(pen, light)
  for i, cloud in @clouds {
    x = (F64(i) * 590.0 + drift * (7.0 + 2.0 * F64(i))).floor_mod(land.width + 440.0) - 220.0
    pen.translate(x, 0)
    fill(pen, cloud, "#ffffff4d")
    pen.translate(-x, 0)
  }

  for ridge in @ridges { ridge.draw(pen, snowiness: 0.15 + 0.85 * light.snow_cover) }
}

// The November sun stays low, and rises and sets behind the mountains.
fn draw_sun(pen: Pen, light: Light) {
  middle = at(blend(330.0, 870.0, light.hour), 230.0 - 200.0 * (light.hour * pi).sin())
  (sunlight, strength) = (rgb(255.0, 246.0, 222.0), 1.0 - light.snowfall * 0.9)
  glow = pen.create_radial_gradient(middle.x, middle.y, 0, middle.x, middle.y, 110)
  for (stop, opacity) in [(0.19, 1.0), (0.21, 0.4), (1.0, 0.0)] {
    glow.add_color_stop(stop, sunlight.css(opacity: opacity * strength))
  }

  pen.fill_style = glow
  pen.fill_rect(middle.x - 110.0, middle.y - 110.0, 220, 220)
}

pub fn Sky.draw_snowfall(self, pen: Pen, light: Light, top: F64, drift: F64) {
  path = Path2D()
  count = (light.snowfall * F64(@flakes.size)).to_int_clamped(0, @flakes.size)
  for i, flake in @flakes[..count] {
    size = 1.2 + F64(i % 5) * 0.5
    sway = 9.0 * (drift * 1.4 + F64(i)).sin()
    x = (flake.x * land.width - drift * 16.0 * size + sway).floor_mod(land.width)
    y = (flake.y + drift * size / 17.0).floor_mod(1.0)
    add_oval(path, at(x, blend(top, land.height, y)), size, size)
  }

  fill(pen, path, "#ffffffe0")
}
