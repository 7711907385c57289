// The canvas that shows the hillside, and the stage that holds it and its cards.
import browser
import ../art/land
import ../art/scene { Frame }
import ../art/sketch { Pen }
import ../clock
import ../play
import ./painting

// The outline of today's snow. Tracing it is slow, so that's done only when the snow has changed.
pub var snow = Path2D()

task trace_snow {
  restart on play.autumn.season.seed, play.autumn.snow_depth()

  @snow = land.snow_shape(play.autumn.season.hillside, play.autumn.snow_depth())
}

// Gives the canvas a pixel for each of the screen's, and fits the hill to its width. Any height
// that's left over is sky. Returns the y of the top edge, in the hill's units.
fn fit(canvas: HTMLCanvasElement, pen: Pen) -> F64 {
  density = min(window.device_pixel_ratio, 2.0)
  width = (F64(canvas.client_width) * density).round().to_int_clamped(1, 4096)
  height = (F64(canvas.client_height) * density).round().to_int_clamped(1, 4096)
  if canvas.width != width { canvas.width = width }
  if canvas.height != height { canvas.height = height }

  // On a small canvas, the pictures shrink so far that quick smoothing makes them gritty.
  scale = F64(width) / land.width
  pen.image_smoothing_quality = if scale < 0.7 { :medium } else { :low }
  pen.set_transform(scale, 0, 0, scale, 0, F64(height) - land.height * scale)
  land.height - F64(height) / scale
}

fn animate(canvas: HTMLCanvasElement) {
  pen = canvas.get_context("2d", alpha: false) else return
  loop {
    frame_time = await Window.next_frame()
    scenery = painting.scenery else continue

    // For someone who asks for less motion, the clouds and the snowflakes hang still.
    seconds = if Window.matches_media("(prefers-reduced-motion: reduce)") {
      0.0
    } else {
      frame_time / 1000.0
    }

    top = fit(canvas, pen)
    now = F64(play.autumn.tick) + clock.part_tick
    scenery.draw(pen, play.autumn, Frame { now, seconds, top, snow: @snow })
  }
}

pub view Stage(children: view()) {
  <div class="stage" class.viewing={play.pass_on_show is not none}>
    <Hill/>
    children()
  </div>
}

view Hill() {
  live place = play.autumn.season.hillside.place_for(play.autumn.rest())

  <canvas
    id="hill"
    role="img"
    aria-label="The hillside, with the hare {@place.shelter.place}"
    on.mount={await animate(element)}
  ></canvas>
}
