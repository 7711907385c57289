// The hare, as a puppet of seven limbs. She's drawn around her own middle, facing right.
import browser
import random { Rng }
import ../rules/body { PatchNumber }
import ../rules/coat { Coat, ticks_per_patch }
import ./fur
import ./point { Point, at, between, scatter }
import ./sketch { Pen, Sketch, add_blade, add_oval, fill, stroke }

const brown_fur = "#93683c"
const white_fur = "#fffefb"

// The limbs are in the order they're drawn in. `swing` is how far one turns on its pivot, in
// radians, at the full stretch of a leap.
table Limb  | pivot: (F64, F64) | swing: F64 | patches: List<PatchNumber> {
  far_ear   | (41.0, -24.0)     | -0.8       | [1, 3, 5]
  tail      | (-50.0, 14.0)     | 0.5        | [16]
  hind_foot | (-36.0, 27.0)     | 2.5        | [7, 9]
  foreleg   | (29.0, 16.0)      | -0.9       | [6, 8]
  trunk     | (0.0, 0.0)        | 0.0        | List.filled_by(23, i => PatchNumber(17 + i))
  head      | (36.0, -10.0)     | 0.1        | [10, 11, 12, 13, 14, 15]
  near_ear  | (37.0, -22.0)     | -0.6       | [0, 2, 4]
}

table outline_of(limb: Limb) -> Str {
  :far_ear   => "M37 -24C29 -38 27 -58 33 -73C45 -62 50 -42 46 -24Z"
  :tail      => "M-50 5C-60 1 -69 9 -66 18C-63 26 -53 25 -48 20Z"
  :trunk     => "M34 -16C24 -18 14 -25 0 -28C-24 -33 -50 -22 -54 4C-56 20 -48 31 -34 31L18 29C34 28 44 16 44 0Z"
  :hind_foot => "M-36 27C-26 29 -10 29 4 30C14 30 15 38 6 38L-32 38C-41 38 -44 27 -36 27Z"
  :foreleg   => "M22 12L37 12L36 30C48 30 52 38 43 38L32 38C27 37 25 26 22 12Z"
  :head      => "M29 -14C29 -26 40 -31 49 -28C57 -25 65 -17 68 -10C70 -4 64 1 56 2C44 4 30 0 29 -14Z"
  :near_ear  => "M33 -21C19 -30 10 -50 10 -67C26 -60 39 -42 41 -24Z"
}

data Tuft { patch: PatchNumber, shape: Path2D, fringe: Path2D }

// `markings` are clipped to the limb, and `features` aren't.
data Piece { limb: Limb, outline: Path2D, tufts: List<Tuft>, markings: Sketch, features: Sketch }

pub type Hare { pieces: List<Piece> }

// `stretch` is 0 at rest and 1 in the middle of a leap, and `twitch` turns her ears.
pub data Pose { stretch: F64 = 0.0, twitch: F64 = 0.0 }

pub fn Hare.new() -> Hare {
  var rng = random.new(1)
  Hare { pieces: Limb.all.map(limb => make_piece(limb, edit rng)) }
}

fn make_piece(limb: Limb, edit rng: Rng) -> Piece {
  var tufts = List<Tuft>(), markings = Sketch()
  (dark, light) = (markings.fill("#33200f24"), markings.fill("#fff3dc30"))
  for patch in limb.patches {
    corners = fur.territory(patch, limb.patches)
    tufts.push(Tuft { patch, shape: fur.shape_of(corners), fringe: fur.fringe(corners, edit rng) })
    for i, root in scatter(edit rng, corners, 22) {
      angle = fur.lie_of_fur(root, edit rng)
      add_blade(
        if i % 2 == 0 { dark } else { light },
        root,
        angle,
        between(edit rng, 4.0, 8.0),
        0.9,
      )
    }
  }

  add_markings(edit markings, limb)
  markings.flatten(at(-70.0, -76.0), at(142.0, 116.0), 3.0)
  Piece { limb, outline: Path2D(outline_of(limb)), tufts, markings, features: features_of(limb) }
}

// A real hare's ears keep their black tips all winter.
fn add_markings(edit markings: Sketch, limb: Limb) {
  match limb {
    :far_ear => {
      markings.fill("#2a1c1422").rect(20, -80, 40, 60)
      add_oval(markings.fill("#261c18"), at(32.0, -74.0), 9.0, 8.0)
    }
    :near_ear => {
      markings.fill("#b9766288")
        .add_path(Path2D("M34 -27C24 -34 18 -45 16 -56C26 -49 33 -38 34 -27Z"))
      add_oval(markings.fill("#261c18"), at(9.0, -68.0), 9.0, 9.0)
    }
    :trunk => {
      creases = Path2D("M-34 -3C-14 -6 -6 16 -17 30M-40 31H-2M33 -2Q38 3 45 3")
      markings.line("#2a1c1433", 1.3).add_path(creases)
    }
    else => {}
  }
}

fn features_of(limb: Limb) -> Sketch {
  var features = Sketch()
  if limb != :head { return features }
  add_oval(features.fill("#f3e6cf"), at(51.0, -16.0), 5.0, 4.7)
  add_oval(features.fill("#a9691c"), at(51.0, -16.0), 3.8, 3.8)
  add_oval(features.fill("#17100c"), at(51.3, -16.0), 2.8, 2.9)
  add_oval(features.fill("#ffffff"), at(52.3, -17.3), 0.95, 0.95)
  features.fill("#4a302b").add_path(Path2D("M64.5 -11.5Q69 -12 68.8 -8.5L67 -6.5Z"))
  features.line("#3a281e99", 0.7).add_path(Path2D("M67 -7Q66 -2 61 -2.5"))
  whiskers = Path2D("M63 -5Q72 -5 79 -1M62 -4Q69 -1 73 5M60 -5Q53 -2 49 4")
  features.line("#3a281e66", 0.45).add_path(whiskers)
  features
}

pub fn Hare.draw(self, pen: Pen, coat: Coat, pose: Pose = Pose {}) {
  // All the outlines go underneath, so that no seams show between the limbs.
  for piece in @pieces {
    pen.save()
    turn(pen, piece.limb, pose)
    stroke(pen, piece.outline, "#3a2a2099", 1.8)
    pen.restore()
  }

  for piece in @pieces {
    pen.save()
    turn(pen, piece.limb, pose)
    pen.save()
    pen.clip(piece.outline, :nonzero)
    fill(pen, piece.outline, brown_fur)
    for tuft in piece.tufts { draw_white(pen, tuft, coat) }
    shade(pen, piece.outline)
    piece.markings.draw(pen)
    pen.restore()
    piece.features.draw(pen)
    pen.restore()
  }
}

fn turn(pen: Pen, limb: Limb, pose: Pose) {
  (x, y) = limb.pivot
  twitch = if limb is :near_ear | :far_ear { pose.twitch * limb.swing } else { 0.0 }
  pen.translate(x, y)
  pen.rotate(limb.swing * pose.stretch + twitch)
  pen.translate(-x, -y)
}

// The patch that's turning shows as a spot, which spreads from its middle.
fn draw_white(pen: Pen, tuft: Tuft, coat: Coat) {
  grown = F64(coat.growth - tuft.patch * ticks_per_patch)
  if coat.is_white(tuft.patch) {
    fill(pen, tuft.shape, white_fur)
    fill(pen, tuft.fringe, white_fur)
    stroke(pen, tuft.shape, white_fur, 1.0)
  } else if grown > 0.0 {
    spot = Path2D()
    add_oval(spot, fur.middle_of(tuft.patch), grown * 0.8, grown * 0.6)
    fill(pen, spot, "#fffefb99")
  }
}

fn shade(pen: Pen, outline: Path2D) {
  shadow = pen.create_linear_gradient(0, -10, 0, 40)
  shadow.add_color_stop(0, "#2b305000")
  shadow.add_color_stop(1, "#2b30502b")
  pen.fill_style = shadow
  pen.fill(outline, :nonzero)
}

// Paints over some patches of a resting hare, to point them out.
pub fn Hare.mark(self, pen: Pen, marked: [PatchNumber], color: Str, edge: Str) {
  for piece in @pieces {
    pen.save()
    pen.clip(piece.outline, :nonzero)
    for tuft in piece.tufts {
      if not marked.has(tuft.patch) { continue }
      fill(pen, tuft.shape, color)
      stroke(pen, tuft.shape, edge, 1.2)
      pen.save()
      pen.clip(tuft.shape, :nonzero)
      stroke(pen, piece.outline, edge, 2.4)
      pen.restore()
    }

    pen.restore()
  }
}

test "every patch is on exactly one limb" {
  expect Limb.all.flat_map(limb => limb.patches).sorted() == List.filled_by(40, i => PatchNumber(i))
}
