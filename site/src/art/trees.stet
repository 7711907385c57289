// Trees that stand clear of the resting places. They're scenery, and hide nothing.
import browser
import random { Rng }
import ../rules/hillside { Hillside }
import ./land { Land }
import ./point { Point, at, between, scatter, toward }
import ./sketch { Pen, Sketch, add_line, add_oval, add_polygon, up }

const leaf_colors: List<Text> = ["#b9772a", "#e9b949", "#d8962f", "#f3d06b"]

// A birch's leaves fall one color at a time.
data Birch { wood: Sketch, leaves: List<Sketch> }

pub type Trees { evergreens: Sketch, birches: List<Birch> }

pub fn Trees.new(hillside: Hillside, hill: Land, edit rng: Rng) -> Trees {
  Trees {
    evergreens: plant_firs(hillside, hill, edit rng),
    birches: plant_birches(hillside, hill, edit rng),
  }
}

fn plant_firs(hillside: Hillside, hill: Land, edit rng: Rng) -> Sketch {
  var evergreens = Sketch()
  inks = FirInks {
    lit: evergreens.fill("#37594c"),
    shaded: evergreens.fill("#264239"),
    snow: evergreens.snow(),
  }

  // The firs grow in clumps along the skyline, below the summit.
  for foot in hill.outline {
    is_in_clump = (foot.x / 47.0).sin() + between(edit rng, -0.9, 0.9) > 0.3
    if is_in_clump and 215.0 < foot.y < 400.0 and is_clear(hillside, foot) {
      add_fir(inks, foot + at(0.0, between(edit rng, 4.0, 16.0)), between(edit rng, 30.0, 62.0))
    }
  }

  evergreens
}

fn plant_birches(hillside: Hillside, hill: Land, edit rng: Rng) -> List<Birch> {
  var planted = List<Point>()
  for foot in scatter(edit rng, hill.outline, 60) {
    is_crowded = planted.size == 5 or planted.any(other => (other - foot).length() < 170.0)
    if not is_crowded and 370.0 < foot.y < 680.0 and is_clear(hillside, foot) { planted.push(foot) }
  }

  planted.map(foot => Birch(foot, edit rng))
}

fn Birch.new(foot: Point, edit rng: Rng) -> Birch {
  var wood = Sketch()
  twig_ends = add_birch(edit wood, foot, foot.y * 0.2, edit rng)
  var leaves = leaf_colors.map(color => sketch_leaves(twig_ends, color, edit rng))
  (corner, size) = (foot - at(65.0, 160.0), at(130.0, 170.0))
  wood.flatten(corner, size, 2.0)
  for edit lot in leaves { lot.flatten(corner, size, 2.0) }
  Birch { wood, leaves }
}

fn is_clear(hillside: Hillside, foot: Point) -> Bool {
  hillside.round.all(place => {
    away = foot - land.middle_of(place)
    away.x.abs() > 165.0 or away.y < -130.0 or away.y > 230.0
  })
}

data FirInks { lit: Path2D, shaded: Path2D, snow: Path2D }

fn add_fir(inks: FirInks, foot: Point, height: F64) {
  for tier in 0..4 {
    top = foot - at(0.0, height * (1.0 - 0.2 * F64(tier)))
    edge = at(height * (0.12 + 0.05 * F64(tier)), height * 0.38)
    (left, right) = (at(-edge.x, edge.y), edge)
    add_polygon(inks.lit, [top, top + right, top + left])
    add_polygon(inks.shaded, [top, top + right, top + at(0.0, edge.y)])
    add_polygon(inks.snow, [top + left * 0.55, top + at(0.0, edge.y * 0.72), top + left * 0.92])
  }
}

// Returns the ends of the twigs, which is where the leaves go.
fn add_birch(edit wood: Sketch, foot: Point, height: F64, edit rng: Rng) -> List<Point> {
  crown = foot + toward(up + between(edit rng, -0.1, 0.1), height)
  add_oval(wood.fill("#2a203022"), foot, height * 0.17, 3.5)
  twigs = wood.line("#54403a", 1.0)
  var ends: List<Point> = [crown]
  for i in 0..12 {
    joint = foot.moved_to(crown, 0.36 + 0.05 * F64(i))
    angle = up + (if i % 2 == 0 { 1.0 } else { -1.0 }) * between(edit rng, 0.5, 0.95)
    end = joint + toward(angle, height * (0.33 - 0.017 * F64(i)))
    fork = joint.moved_to(end, 0.55)
    side_end = fork + toward(up, height * 0.12)
    add_line(twigs, joint, end)
    add_line(twigs, fork, side_end)
    ends.extend([end, fork, side_end])
  }

  trunk = [foot - at(3.2, 0.0), crown, foot + at(3.2, 0.0)]
  add_polygon(wood.line("#6c6058", 1.2), trunk)
  add_polygon(wood.fill("#ebe6da"), trunk)
  scars = wood.line("#3b332f", 1.2)
  for i in 1..8 {
    scar = foot.moved_to(crown, F64(i) * 0.08) + at(between(edit rng, -1.8, 0.0), 0.0)
    add_line(scars, scar, scar + at(1.8, 0.0))
  }

  ends
}

fn sketch_leaves(twig_ends: [Point], color: Str, edit rng: Rng) -> Sketch {
  var lot = Sketch()
  path = lot.fill(color)
  for end in twig_ends {
    add_oval(path, end + toward(between(edit rng, 0.0, 6.3), between(edit rng, 0.0, 9.0)), 3.0, 3.6)
  }

  lot
}

// `lateness` goes from 0 to 1 over the autumn.
pub fn Trees.draw(self, pen: Pen, lateness: F64, snowiness: F64) {
  @evergreens.draw(pen, snowiness: snowiness)
  for birch in @birches {
    birch.wood.draw(pen)
    for i, lot in birch.leaves {
      pen.global_alpha = ((0.2 + 0.15 * F64(i) - lateness) * 12.0).clamp(0.0, 1.0)
      lot.draw(pen)
    }

    pen.global_alpha = 1
  }
}
