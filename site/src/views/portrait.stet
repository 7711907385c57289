// A picture of the hare by herself, in any coat.
import browser
import ../play
import ../rules/coat { Coat }

pub view Portrait(coat: Coat, ...canvas) {
  var canvas: HTMLCanvasElement? = none

  task paint {
    restart on @canvas, coat, play.scenery

    pen = @canvas?.get_context("2d") else return
    scenery = play.scenery else return
    pen.reset()
    pen.set_transform(1.7, 0, 0, 1.7, 122, 132)
    scenery.hare.draw(pen, coat)
  }

  <canvas width="260" height="204" on.mount={@canvas = element} ...></canvas>
}
