// The shelters. Each is grown over a polygon that covers just the patches that the rules hide.
import browser
import random { Rng }
import ../rules/shelter { Shelter }
import ./point { Point, at, between, polygon, scatter, toward }
import ./sketch { Sketch, add_blade, add_blob, add_oval, add_polygon, up }

pub fn cover_of(shelter: Shelter) -> List<Point> {
  polygon(match shelter {
    :boulder => [
      (-76, 42), (-77, 10), (-62, -24), (-34, -40), (0, -39), (19, -29), (28, -12), (33, 2),
      (50, 11), (61, 24), (63, 42),
    ]
    :juniper => [
      (-56, -10), (-48, -30), (-28, -46), (-2, -48), (16, -34), (27, -16), (32, 1), (42, 10),
      (39, 22), (20, 26), (-4, 27), (-19, 25), (-19, 10), (-19, -2), (-34, -4),
    ]
    :heather => [
      (-66, 44), (-60, 35), (-34, 33), (-20, 28), (-20, 12), (-17, 3), (10, 4), (28, 1), (31, -19),
      (42, -27), (62, -25), (75, -10), (78, 20), (72, 44),
    ]
    :grass => [
      (-74, 43), (-72, 12), (-56, 4), (-40, 1), (0, 4), (30, 4), (50, 11), (66, 18), (70, 43),
    ]
    :bracken => [
      (-74, 43), (-74, 10), (-56, 2), (-38, 0), (-22, 2), (-22, 28), (0, 31), (24, 28), (40, 26),
      (38, 4), (32, -8), (29, -24), (16, -40), (9, -64), (26, -74), (50, -68), (68, -36), (75, 4),
      (70, 43),
    ]
    :spruce => [
      (-78, -4), (-52, -40), (-26, -84), (4, -150), (30, -92), (54, -52), (82, 2), (56, 1),
      (36, -2), (0, -2), (-30, -5), (-56, -4),
    ]
  })
}

// What's drawn behind the hare, and what's drawn in front of her.
pub data Cover { behind: Sketch, in_front: Sketch }

pub fn Cover.new(shelter: Shelter, edit rng: Rng) -> Cover {
  area = cover_of(shelter)
  var behind = Sketch()
  add_oval(behind.fill("#2a203026"), at(0.0, 40.0), 80.0, 8.0)
  if shelter == :spruce {
    behind.fill("#46301f").add_path(Path2D("M-5 -20H13L15 22L21 31H-13L-7 22Z"))
  }

  var in_front = match shelter {
    :boulder => sketch_boulder(area, edit rng)
    :juniper => sketch_juniper(area, edit rng)
    :heather => sketch_heather(area, edit rng)
    :grass => sketch_grass(area, edit rng)
    :bracken => sketch_bracken(area, edit rng)
    :spruce => sketch_spruce(area, edit rng)
  }

  in_front.flatten(at(-100.0, -160.0), at(200.0, 220.0), 3.0)
  Cover { behind, in_front }
}

fn sketch_boulder(area: [Point], edit rng: Rng) -> Sketch {
  var rock = Sketch()
  add_polygon(rock.fill("#7d7f86"), area)
  rock.fill("#9b9ca0").add_path(Path2D("M-77 10L-62 -24L-34 -40L0 -39L19 -29L-4 -12L-44 -4Z"))
  rock.fill("#666973").add_path(Path2D("M-4 -12L19 -29L28 -12L33 2L22 42H-18Z"))
  rock.fill("#90929a").add_path(Path2D("M33 2L50 11L61 24L42 23L29 17Z"))
  rock.line("#4d505a", 1.0).add_path(Path2D("M-44 -4L-50 14L-43 25M33 2L22 42"))
  for color in ["#c3c48599", "#c9924a88"] {
    lichen = rock.fill(color)
    for spot in scatter(edit rng, area.map(corner => corner * 0.85), 14) {
      add_oval(lichen, spot, between(edit rng, 1.0, 3.6), between(edit rng, 0.8, 2.2))
    }
  }

  grass = rock.fill("#a98a4e")
  for root in scatter(edit rng, polygon([(-80, 42), (66, 42), (66, 45), (-80, 45)]), 46) {
    add_blade(grass, root, up + between(edit rng, -0.5, 0.5), between(edit rng, 5.0, 14.0), 1.6)
  }

  rock.snow(color: "#e3eaf6").add_path(
    Path2D("M-66 -19Q-58 -38 -34 -44Q8 -46 21 -29Q6 -22 -10 -26Q-24 -18 -38 -23Q-52 -14 -66 -19Z")
  )
  rock
}

fn sketch_juniper(area: [Point], edit rng: Rng) -> Sketch {
  var bush = Sketch()
  bush.line("#4b3523", 4.0).add_path(Path2D("M19 41Q21 30 12 18M19 38Q18 28 26 18"))
  add_blob(bush.fill("#22392f"), area)
  for color in ["#2f5040", "#456c52", "#6b8f6c"] {
    needles = bush.fill(color)
    for root in scatter(edit rng, area, 75) {
      angle = up + root.x / 50.0 + between(edit rng, -0.5, 0.5)
      for spread in [-0.7, 0.0, 0.7] { add_blade(needles, root, angle + spread, 6.5, 1.7) }
    }
  }

  berries = bush.fill("#8fa3d1")
  for spot in scatter(edit rng, area, 18) { add_oval(berries, spot, 1.4, 1.4) }
  add_snow(edit bush, area, 12, edit rng)
  bush
}

fn sketch_heather(area: [Point], edit rng: Rng) -> Sketch {
  var heather = Sketch()
  add_blob(heather.fill("#41362f"), area)
  stems = heather.fill("#5d6140")
  for root in scatter(edit rng, area, 220) {
    add_blade(stems, root + at(0.0, 3.0), up + between(edit rng, -0.6, 0.6), 10.0, 2.2)
  }

  for color in ["#74465f", "#a0648a", "#c895b0"] {
    flowers = heather.fill(color)
    for root in scatter(edit rng, area, 50) {
      step = toward(up + between(edit rng, -0.4, 0.4), 2.1)
      for i in 0..4 {
        add_oval(flowers, root + step * F64(i - 1), 1.8 - 0.3 * F64(i), 1.3)
      }
    }
  }

  add_snow(edit heather, area, 12, edit rng)
  heather
}

fn sketch_grass(area: [Point], edit rng: Rng) -> Sketch {
  var grass = Sketch()
  add_blob(grass.fill("#7a6030"), area.map(corner => at(corner.x * 0.92, max(corner.y, 3.0))))
  for color in ["#94783a", "#bf9f52", "#e0c67e"] {
    blades = grass.fill(color)
    along_top = polygon([(-62, -3), (30, 0), (30, 8), (-62, 8)])
    for tip in scatter(edit rng, area, 100) + scatter(edit rng, along_top, 40) {
      lean = tip.x / 200.0 + between(edit rng, -0.2, 0.2)
      root = at(tip.x * 0.92, min(tip.y + 26.0, 45.0))
      add_blade(blades, root, up + lean, root.y - tip.y + 10.0, 2.2, bend: lean)
    }
  }

  grass
}

fn sketch_bracken(area: [Point], edit rng: Rng) -> Sketch {
  var bracken = Sketch()
  add_blob(bracken.fill("#5e2f17"), area)
  for (color, count) in [("#7d3c1a", 70), ("#ac5923", 34), ("#d8893a", 14)] {
    fronds = bracken.fill(color)
    for middle in scatter(edit rng, area, count) {
      // The fronds that are in front of her belly lie flat, so that they leave her flanks showing.
      is_low = -26.0 < middle.x < 40.0 and middle.y > 20.0
      angle = (if is_low { 0.0 } else { up + middle.x / 160.0 }) + between(edit rng, -0.45, 0.45)
      add_frond(fronds, middle - toward(angle, 11.0), angle)
    }
  }

  add_snow(edit bracken, area, 12, edit rng)
  bracken
}

fn add_frond(path: Path2D, root: Point, angle: F64) {
  add_blade(path, root, angle, 27.0, 1.2)
  for i in 0..7 {
    joint = root + toward(angle, 3.0 + 3.2 * F64(i))
    for side in [-1.15, 1.15] {
      add_blade(path, joint, angle + side, 9.5 - 1.1 * F64(i), 2.6)
    }
  }
}

fn sketch_spruce(area: [Point], edit rng: Rng) -> Sketch {
  var tree = Sketch()
  add_polygon(tree.fill("#1b332e"), area)
  for color in ["#21423a", "#2f5a4a", "#4a7a5e"] {
    needles = tree.fill(color)
    for root in scatter(edit rng, area, 120) {
      // The twigs droop away from the trunk.
      angle = -up - (root.x - 4.0).sign() * between(edit rng, 0.7, 1.3)
      for spread in [-0.35, 0.0, 0.35] {
        add_blade(needles, root - at(0.0, 3.0), angle + spread, 12.0, 2.4)
      }
    }
  }

  hem = tree.fill("#2f5a4a")
  for x in -72..80 by 3 {
    root = at(F64(x), if x > 34 { -3.0 } else { -10.0 })
    add_blade(hem, root, -up - root.x / 90.0, between(edit rng, 7.0, 12.0), 3.0)
  }

  add_snow(edit tree, area, 26, edit rng)
  tree
}

fn add_snow(edit sketch: Sketch, area: [Point], count: Int, edit rng: Rng) {
  snow = sketch.snow()
  for spot in scatter(edit rng, area, count) {
    size = between(edit rng, 4.5, 9.5)
    snow.move_to(spot.x - size, spot.y)
    snow.quadratic_curve_to(spot.x, spot.y - size, spot.x + size, spot.y + spot.x * size / 150.0)
    snow.quadratic_curve_to(spot.x, spot.y + size * 0.15, spot.x - size, spot.y)
  }
}
