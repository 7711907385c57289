// A close view of the hare in one shelter, on a square canvas.
import browser
import ../rules/hawk { Sight, ring }
import ../rules/hillside { spacing }
import ./land
import ./point { at }
import ./scene { Scenery }
import ./sketch { Pen, add_oval, fill, snow_white, stroke }

// The view is this many of the hill's units across, and its middle is a little above the hare's.
pub const hawk_span = 236.0
pub const raised_by = 10.0

// `stop` is the shelter's position in the round.
pub data Closeup { sight: Sight, stop: Int, snow: Path2D, snowiness: F64 }

// The hare in her shelter, with the patches that stand out marked.
pub fn Closeup.draw(self, pen: Pen, scenery: Scenery, span: F64) {
  size = F64(pen.canvas.width)
  middle = land.middle_of(@sight.place)
  pen.reset()
  pen.fill_style = "#b9c6d8"
  pen.fill_rect(0, 0, size, size)
  pen.scale(size / span, size / span)
  pen.translate(span / 2.0 - middle.x, span / 2.0 + raised_by - middle.y)
  scenery.land.draw(pen, @snow)

  pen.translate(middle.x, middle.y)
  cover = scenery.covers[@stop]
  cover.behind.draw(pen)
  scenery.hare.draw(pen, @sight.coat)
  scenery.hare.mark(pen, @sight.glaring_patches(), "#ff4a1c2e", "#ff4a1c")
  cover.in_front.draw(pen, snowiness: @snowiness)
}

// The same, with the ring of ground that the hawk judges by, and darkness beyond it.
pub fn Closeup.draw_for_hawk(self, pen: Pen, scenery: Scenery) {
  @draw(pen, scenery, hawk_span)
  darkness = pen.create_radial_gradient(0, -raised_by, 92, 0, -raised_by, hawk_span / 2.0)
  darkness.add_color_stop(0, "#10141b00")
  darkness.add_color_stop(1, "#10141bcc")
  pen.fill_style = darkness
  pen.fill_rect(-hawk_span, -hawk_span, 2.0 * hawk_span, 2.0 * hawk_span)

  for i, offset in ring {
    dot = Path2D()
    add_oval(dot, at(F64(offset.across * spacing), F64(offset.down * spacing)), 3.6, 3.6)
    stroke(pen, dot, "#10141bb3", 1.8)
    fill(pen, dot, if @sight.ground[i] { snow_white } else { "#93683c" })
  }
}
