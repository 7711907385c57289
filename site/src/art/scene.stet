// Puts the whole picture together.
import browser
import random
import ../rules/autumn { Autumn }
import ../rules/calendar { last_tick }
import ../rules/coat { Coat }
import ../rules/hillside { Hillside, Place, Spot }
import ../rules/season { Season }
import ../rules/weather { Depth }
import ./flight { flight_at }
import ./hare { Hare, Pose }
import ./land { Land }
import ./motion { Stride }
import ./point { at }
import ./shelters { Cover }
import ./sketch { Pen, Sketch, add_oval, fill }
import ./sky { Sky }
import ./trees { Trees }

// The drawings for one season. The covers are in the order of the hare's round.
pub data Scenery { sky: Sky, land: Land, trees: Trees, covers: List<Cover>, hare: Hare }

pub fn Scenery.new(season: Season) -> Scenery {
  var rng = random.stream(season.seed, 1)
  hill = Land(season.hillside, edit rng)
  Scenery {
    sky: Sky(edit rng),
    land: hill,
    trees: Trees(season.hillside, hill, edit rng),
    covers: season.hillside.round.map(place => Cover(place.shelter, edit rng)),
    hare: Hare(),
  }
}

// `now` is the game's time in ticks. `seconds` runs on while the game waits, to keep things alive.
// `top` is the y of the canvas's top edge.
pub data Frame { now: F64, seconds: F64, top: F64, snow: Path2D }

pub fn Scenery.draw(self, pen: Pen, autumn: Autumn, frame: Frame) {
  (hillside, depth) = (autumn.season.hillside, autumn.snow_depth())
  stride = motion.hare_at(hillside, frame.now)
  light = sky.light_at(autumn.season.weather, frame.now)
  @sky.draw(pen, light, frame.top, frame.seconds)
  @land.draw(pen, frame.snow)
  @trees.draw(pen, frame.now / F64(last_tick), light.snow_cover)
  for i, place in hillside.round { draw_at(pen, place, @covers[i].behind, 0.0) }
  @draw_hare(pen, autumn.coat, stride, frame.seconds)
  for i, place in hillside.round {
    draw_at(pen, place, @covers[i].in_front, snowiness_at(hillside, place, depth))
  }

  if flight_at(autumn, frame.now) is some(hawk) { hawk.draw(pen) }
  @sky.draw_snowfall(pen, light, frame.top, frame.seconds)
}

fn draw_at(pen: Pen, place: Place, sketch: Sketch, snowiness: F64) {
  middle = land.middle_of(place)
  pen.save()
  pen.translate(middle.x, middle.y)
  sketch.draw(pen, snowiness: snowiness)
  pen.restore()
}

// Snow gathers on a shelter as it settles on the ground there.
pub fn snowiness_at(hillside: Hillside, place: Place, depth: Depth) -> F64 {
  spare = depth - hillside.settling_depth(Spot { column: place.column, row: place.row })
  (F64(spare + 10) / 20.0).clamp(0.0, 1.0)
}

fn Scenery.draw_hare(self, pen: Pen, coat: Coat, stride: Stride, seconds: F64) {
  shadow = Path2D()
  add_oval(shadow, stride.footing(), 52.0 - stride.lift * 0.5, 6.0)
  fill(pen, shadow, "#2a203026")

  // Every few seconds she flicks her ears.
  twitch = 0.3 * max((seconds * 1.7).sin(), 0.0).powi(40)
  middle = stride.ground - at(0.0, stride.lift)
  pen.save()
  pen.translate(middle.x, middle.y)
  pen.scale(stride.facing, 1)
  pen.rotate(stride.tilt)
  pen.scale(1.0 + 0.1 * stride.stretch, 1.0 - 0.1 * stride.stretch)
  @hare.draw(pen, coat, pose: Pose { stretch: stride.stretch, twitch })
  pen.restore()
}
