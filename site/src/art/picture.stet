// A picture is painted once, off the screen. Copying one is far quicker than filling thousands of
// blades and leaves again for every frame.
import browser
import ./point { Point }
import ./sketch { Pen }

// A browser may wipe any canvas, as when it restarts its graphics, and then give it back blank.
// This counts the times that it has, for pictures and for the canvases on the page.
pub var wipes = 0

task count_wipes_on_page { document.on_contextrestored(_ => @wipes += 1, capture: true) }

pub type Picture { canvas: HTMLCanvasElement, corner: Point, size: Point, sharpness: F64 }

// Keeps what `paint` draws in the box at `corner`, with `sharpness` pixels to a unit.
pub fn Picture.new(corner: Point, size: Point, sharpness: F64, paint: fn(Pen)) -> Picture {
  canvas = document.create_element("canvas")
  canvas.on_contextrestored(_ => @wipes += 1)
  canvas.width = size.x * sharpness
  canvas.height = size.y * sharpness
  if canvas.get_context("2d") is some(pen) {
    pen.scale(sharpness, sharpness)
    pen.translate(-corner.x, -corner.y)
    paint(pen)
  }

  Picture { canvas, corner, size, sharpness }
}

pub fn Picture.draw(self, pen: Pen) {
  pen.draw_image(@canvas, @corner.x, @corner.y, @size.x, @size.y)
}

// The picture as a paint, for filling a shape with the part of it that lies there.
pub fn Picture.to_pattern(self) -> CanvasPattern? {
  pattern = try @canvas.get_context("2d")?.create_pattern(@canvas, "no-repeat")
  pattern.set_transform(a: 1.0 / @sharpness, d: 1.0 / @sharpness, e: @corner.x, f: @corner.y)
  pattern
}
