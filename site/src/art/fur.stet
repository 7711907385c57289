// The shape of each patch of fur. A patch takes all that's nearer to its middle than to another's.
import browser
import math { pi }
import random { Rng }
import ../rules/body { PatchNumber, patches }
import ./point { Point, at, between, polygon }
import ./sketch { add_blade, add_polygon }

pub fn middle_of(patch: PatchNumber) -> Point { at(F64(patches[patch].x), F64(patches[patch].y)) }

// A patch's share of the limb that it has in common with `neighbors`.
pub fn territory(patch: PatchNumber, neighbors: [PatchNumber]) -> List<Point> {
  middle = middle_of(patch)
  var corners = polygon([(-24, -24), (24, -24), (24, 24), (-24, 24)]).map(corner => middle + corner)
  for other in neighbors {
    if other != patch { corners = nearer_part(corners, middle, middle_of(other)) }
  }

  corners
}

// Cuts off the part of a convex polygon that's nearer to `rival` than to `own`.
fn nearer_part(corners: [Point], own: Point, rival: Point) -> List<Point> {
  border = own.moved_to(rival, 0.5)
  var kept = List<Point>()
  for i, a in corners {
    b = corners[(i + 1) % corners.size]
    (a_over, b_over) = ((a - border).dot(rival - own), (b - border).dot(rival - own))
    if a_over <= 0.0 { kept.push(a) }
    if (a_over <= 0.0) != (b_over <= 0.0) { kept.push(a.moved_to(b, a_over / (a_over - b_over))) }
  }

  kept
}

// Hairs lie toward the tail, and curve down over the rump.
pub fn lie_of_fur(root: Point, edit rng: Rng) -> F64 {
  pi + (root.x - 10.0) / 75.0 + between(edit rng, -0.35, 0.35)
}

// A fringe of hairs that softens a polygon's edges.
pub fn fringe(corners: [Point], edit rng: Rng) -> Path2D {
  path = Path2D()
  for i, a in corners {
    b = corners[(i + 1) % corners.size]
    count = ((b - a).length() / 2.2).to_int_clamped(1, 30)
    for step in 0..count {
      root = a.moved_to(b, F64(step) / F64(count))
      angle = lie_of_fur(root, edit rng)
      add_blade(path, root + at(2.0, 0.0), angle, between(edit rng, 3.5, 7.0), 2.0)
    }
  }

  path
}

pub fn shape_of(corners: [Point]) -> Path2D {
  path = Path2D()
  add_polygon(path, corners)
  path
}

test "each patch's shape holds its own middle and no other's" {
  all = List.filled_by(patches.size, i => PatchNumber(i))
  for patch in all {
    corners = territory(patch, all)
    expect all.filter(other => middle_of(other).is_inside(corners)) == [patch]
  }
}
