// The scenery, and the canvases that are painted from it.
import browser
import ../art/picture
import ../art/scene { Scenery }
import ../art/sketch { Pen }
import ../play

// This is made anew for each hillside, and whenever the browser has wiped a canvas.
pub var scenery: Scenery? = none

task make_scenery {
  restart on play.autumn.season.seed, picture.wipes

  // Dozens of canvases come back at once, and one new scenery does for them all.
  if picture.wipes > 0 { _ = await Window.next_frame() }
  @scenery = Scenery(play.autumn.season)
}

pub data Easel { pen: Pen, scenery: Scenery }

// A canvas that asks to be painted when it appears, and again when its subject or the scenery
// changes. So it gets its picture back after a wipe.
pub view Painting<T: Equal + Copy + Owned>(subject: T, on.paint: Easel, ...canvas) {
  var canvas: HTMLCanvasElement? = none

  task paint {
    restart on @canvas, subject, @scenery

    pen = @canvas?.get_context("2d") else return
    on.paint(Easel { pen, scenery: @scenery else return })
  }

  <canvas on.mount={@canvas = element} ...></canvas>
}
