// Points and polygons in the picture, where y points down.
import random { Rng }

pub data Point { x: F64 = 0.0, y: F64 = 0.0 }
pub Point is vector

pub fn at(x: F64, y: F64) -> Point { Point { x, y } }
pub fn toward(angle: F64, length: F64) -> Point { at(angle.cos(), angle.sin()) * length }

pub fn polygon(pairs: [(Int, Int)]) -> List<Point> { pairs.map(((x, y)) => at(F64(x), F64(y))) }

pub fn Point.dot(self, other: Point) -> F64 { @x * other.x + @y * other.y }
pub fn Point.length(self) -> F64 { @x.hypot(@y) }
pub fn Point.moved_to(self, other: Point, part: F64) -> Point { self + (other - self) * part }

// A point is inside a polygon if a line from it to the right crosses an odd number of sides.
pub fn Point.is_inside(self, corners: [Point]) -> Bool {
  var is_inside = false
  for i, a in corners {
    b = corners[(i + 1) % corners.size]
    if (a.y > @y) != (b.y > @y) and @x < a.x + (b.x - a.x) * (@y - a.y) / (b.y - a.y) {
      is_inside = not is_inside
    }
  }

  is_inside
}

pub fn between(edit rng: Rng, low: F64, high: F64) -> F64 { low + (high - low) * rng.float() }

// Random points inside a polygon, which has to have some area.
pub fn scatter(edit rng: Rng, corners: [Point], count: Int) -> List<Point> {
  (xs, ys) = (corners.map(corner => corner.x), corners.map(corner => corner.y))
  var points = List<Point>()
  while points.size < count {
    x = between(edit rng, xs.min() else 0.0, xs.max() else 0.0)
    point = at(x, between(edit rng, ys.min() else 0.0, ys.max() else 0.0))
    if point.is_inside(corners) { points.push(point) }
  }

  points
}

test "the notch in a shape isn't inside it" {
  shape = polygon([(0, 0), (5, 8), (10, 0), (10, 10), (0, 10)])
  expect at(1.0, 5.0).is_inside(shape) and at(5.0, 9.0).is_inside(shape)
  expect not at(5.0, 5.0).is_inside(shape) and not at(-1.0, 5.0).is_inside(shape)
}
