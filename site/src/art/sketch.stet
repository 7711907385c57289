// A sketch is a stack of paths, each in one ink. It's built once, and is cheap to draw again.
import browser
import math { tau }
import ./picture { Picture }
import ./point { Point, at, toward }

pub type Pen = CanvasRenderingContext2D

pub const snow_white = "#f6f8fb"

type Ink = fill(Text) | line(color: Text, width: F64) | snow(Text)
data Layer { path: Path2D, ink: Ink }

pub type Sketch { flattened: Picture? = none, layers: List<Layer> }

pub fn Sketch.new() -> Sketch { Sketch { layers: [] } }

// Each of these puts an empty layer on top, and returns its path for the caller to add shapes to.
pub fn Sketch.fill(edit self, color: Str) -> Path2D { @add(:fill(color)) }
pub fn Sketch.line(edit self, color: Str, width: F64) -> Path2D { @add(:line(color, width)) }
pub fn Sketch.snow(edit self, color: Str = snow_white) -> Path2D { @add(:snow(color)) }

fn Sketch.add(edit self, ink: Ink) -> Path2D {
  path = Path2D()
  @layers.push(Layer { path, ink })
  path
}

// Turns a busy sketch into a picture, apart from its snow, which has to be able to come and go.
pub fn Sketch.flatten(edit self, corner: Point, size: Point, sharpness: F64) {
  flattened = Picture(corner, size, sharpness, pen => @draw(pen))
  @flattened = flattened
  @layers.retain(layer => layer.ink is :snow(_))
}

// The layers of snow fade in as `snowiness` goes from 0 to 1.
pub fn Sketch.draw(self, pen: Pen, snowiness: F64 = 0.0) {
  if @flattened is some(flattened) { flattened.draw(pen) }
  pen.line_cap = :round
  for layer in @layers {
    match layer.ink {
      :fill(color) => fill(pen, layer.path, color)
      :line(color, width) => stroke(pen, layer.path, color, width)
      :snow(color) => {
        if snowiness == 0.0 { continue }
        pen.save()
        pen.global_alpha = pen.global_alpha * snowiness
        fill(pen, layer.path, color)
        pen.restore()
      }
    }
  }
}

pub fn fill(pen: Pen, path: Path2D, color: Str) {
  pen.fill_style = color
  pen.fill(path, :nonzero)
}

pub fn stroke(pen: Pen, path: Path2D, color: Str, width: F64) {
  pen.stroke_style = color
  pen.line_width = width
  pen.stroke(path)
}

pub fn add_polygon(path: Path2D, corners: [Point]) {
  for i, corner in corners {
    if i == 0 { path.move_to(corner.x, corner.y) } else { path.line_to(corner.x, corner.y) }
  }

  path.close_path()
}

// Adds a polygon with its corners rounded off.
pub fn add_blob(path: Path2D, corners: [Point]) {
  last = corners.last() else return
  start = last.moved_to(corners[0], 0.5)
  path.move_to(start.x, start.y)
  for i, corner in corners {
    middle = corner.moved_to(corners[(i + 1) % corners.size], 0.5)
    path.quadratic_curve_to(corner.x, corner.y, middle.x, middle.y)
  }
}

pub fn add_oval(path: Path2D, middle: Point, across: F64, down: F64) {
  path.move_to(middle.x + across, middle.y)
  path.ellipse(middle.x, middle.y, across, down, 0, 0, tau)
}

pub fn add_line(path: Path2D, from: Point, to: Point) {
  path.move_to(from.x, from.y)
  path.line_to(to.x, to.y)
}

// Adds a shape that tapers from its root to a point, such as a blade of grass, a leaf or a hair.
pub fn add_blade(path: Path2D, root: Point, angle: F64, length: F64, width: F64, bend: F64 = 0.0) {
  side = toward(angle + tau / 4.0, width / 2.0)
  middle = root + toward(angle, length * 0.55)
  tip = root + toward(angle + bend, length)
  path.move_to(root.x - side.x, root.y - side.y)
  path.quadratic_curve_to(middle.x - side.x, middle.y - side.y, tip.x, tip.y)
  path.quadratic_curve_to(middle.x + side.x, middle.y + side.y, root.x + side.x, root.y + side.y)
}

// The angle that points straight up.
pub const up = -tau / 4.0
