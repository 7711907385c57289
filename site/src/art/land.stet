// The hill itself: its skyline, its turf, and the snow that lies on it.
import browser
import random { Rng }
import ../rules/hillside { Hillside, Place, columns, rows, spacing }
import ../rules/noise { Noise }
import ../rules/weather { Depth }
import ./picture { Picture }
import ./point { Point, at, between, scatter }
import ./sketch { Pen, Sketch, add_blade, add_blob, add_oval, add_polygon, fill, snow_white, up }
import ./snowline

pub const width = F64((columns - 1) * spacing)
pub const height = F64((rows - 1) * spacing)

pub fn middle_of(place: Place) -> Point {
  at(F64(place.column * spacing), F64(place.row * spacing))
}

// The hill is painted twice, bare and under snow, and the snow's outline picks between the two.
pub type Land {
  pub readonly outline: List<Point>,
  shape: Path2D,
  bare: Picture,
  snowy: CanvasPattern?,
}

pub fn Land.new(hillside: Hillside, edit rng: Rng) -> Land {
  outline = roll_outline(hillside, edit rng)
  shape = Path2D()
  add_polygon(shape, outline)
  stalks = sketch_stalks(outline, edit rng)
  Land {
    outline,
    shape,
    bare: paint_hill(shape, "#a3824f", "#77522e", [sketch_turf(outline, edit rng), copy stalks]),
    snowy: paint_hill(shape, snow_white, snow_white, [sketch_drifts(outline, edit rng), stalks])
      .to_pattern(),
  }
}

fn paint_hill(shape: Path2D, top_color: Str, foot_color: Str, sketches: [Sketch]) -> Picture {
  Picture(at(0.0, 150.0), at(width, height - 150.0), 2.0, pen => {
    ground = pen.create_linear_gradient(0, 170, 0, height)
    ground.add_color_stop(0, top_color)
    ground.add_color_stop(1, foot_color)
    pen.clip(shape, :nonzero)
    pen.fill_style = ground
    pen.fill_rect(0, 0, width, height)
    for layer in sketches { layer.draw(pen) }
  })
}

// The summit stands over the highest resting place.
fn roll_outline(hillside: Hillside, edit rng: Rng) -> List<Point> {
  highest = hillside.summit()
  noise = Noise.roll(edit rng)
  skyline = List.filled_by(columns, column => {
    away = F64(column - highest.column) / 42.0
    bumps = 13.0 * noise.at(F64(column) / 13.0, 0.0) + 3.0 * noise.at(F64(column) / 3.0, 5.0)
    at(F64(column * spacing), 318.0 - 146.0 * (-away * away).exp() + bumps)
  })

  skyline + [at(width, height), at(0.0, height)]
}

fn sketch_turf(outline: [Point], edit rng: Rng) -> Sketch {
  var turf = Sketch()
  for color in ["#a8854b55", "#6f4a2c44", "#7c774044", "#9c5a2e44"] {
    path = turf.fill(color)
    for middle in scatter(edit rng, outline, 26) { add_blob(path, roll_blotch(middle, edit rng)) }
  }

  for color in ["#5e4227", "#b8935a", "#a5652f", "#cfae6c"] {
    path = turf.fill(color)
    for root in scatter(edit rng, outline, 170) { add_tuft(path, root, 7.0, edit rng) }
  }

  turf
}

fn roll_blotch(middle: Point, edit rng: Rng) -> List<Point> {
  size = between(edit rng, 30.0, 95.0)
  List.filled_by(9, i => {
    angle = F64(i) * 0.7
    middle + at(angle.cos(), angle.sin() * 0.26) * size * between(edit rng, 0.6, 1.2)
  })
}

// Tufts are taller toward the foot of the hill, which is nearer.
fn add_tuft(path: Path2D, root: Point, size: F64, edit rng: Rng) {
  for lean in [-0.45, 0.0, 0.45] {
    length = size * (0.5 + root.y / height) * between(edit rng, 0.6, 1.3)
    add_blade(path, root + at(lean * 4.0, 0.0), up + lean, length, 1.4, bend: lean * 0.5 + 0.15)
  }
}

fn sketch_stalks(outline: [Point], edit rng: Rng) -> Sketch {
  var stalks = Sketch()
  (stones, tops) = (stalks.fill("#6c6a68"), stalks.fill("#a09c95"))
  for middle in scatter(edit rng, outline, 22) {
    size = between(edit rng, 2.5, 6.5)
    add_oval(stones, middle, size * 1.5, size)
    add_oval(tops, middle - at(size * 0.2, size * 0.35), size * 1.1, size * 0.6)
  }

  grass = stalks.fill("#b08d54")
  for root in scatter(edit rng, outline, 80) { add_tuft(grass, root, 13.0, edit rng) }
  stalks
}

fn sketch_drifts(outline: [Point], edit rng: Rng) -> Sketch {
  var drifts = Sketch()
  for color in ["#c5d3e833", "#b9c9e322"] {
    path = drifts.fill(color)
    for middle in scatter(edit rng, outline, 34) { add_blob(path, roll_blotch(middle, edit rng)) }
  }

  drifts
}

pub fn snow_shape(hillside: Hillside, depth: Depth) -> Path2D {
  path = Path2D()
  for outline in snowline.outlines(hillside, depth) { add_blob(path, outline) }
  path
}

pub fn Land.draw(self, pen: Pen, snow: Path2D) {
  @bare.draw(pen)

  // A blue edge under the snow gives it some thickness.
  pen.save()
  pen.clip(@shape, :nonzero)
  pen.translate(0, 2.5)
  fill(pen, snow, "#aebbd2")
  pen.restore()
  if @snowy is some(pattern) { pen.fill_style = pattern } else { pen.fill_style = snow_white }
  pen.fill(snow, :nonzero)
}
