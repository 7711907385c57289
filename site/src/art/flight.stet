// A hawk's flight over the hill. It's right above the hare at the moment when it judges her.
import browser
import ../rules/autumn { Autumn }
import ../rules/calendar { Rest, end_of }
import ../rules/hillside { Hillside }
import ../rules/noise { ease }
import ./land
import ./motion
import ./point { Point, at }
import ./sketch { Pen, fill, stroke }

const ticks_to_arrive = 46.0
const ticks_to_leave = 44.0
const cruising_height = 200.0

// The hawk is `height` above `ground`, which is where its shadow falls.
pub data Flight { ground: Point, height: F64, facing: F64, wingspread: F64 }

pub fn flight_at(autumn: Autumn, now: F64) -> Flight? {
  rest = try autumn.season.hawk_rests.first_where(rest => {
    -ticks_to_arrive < now - F64(end_of(rest)) < ticks_to_leave
  })

  is_diving = autumn.passes.any(pass => pass.rest == rest and pass.sight.verdict() == :dive)
  hillside = autumn.season.hillside
  if is_diving { dive(hillside, rest, now) } else { glide(hillside, rest, now) }
}

// It slows as it comes over her, and flies the way that she'll run next.
fn glide(hillside: Hillside, rest: Rest, now: F64) -> Flight {
  place = land.middle_of(hillside.place_for(rest))
  facing = (land.middle_of(hillside.place_for(rest + 1)).x - place.x).sign()
  ticks = now - F64(end_of(rest))
  Flight {
    ground: place + at(facing * ticks * (8.0 + ticks.abs() * 0.45), 0.0),
    height: cruising_height + ticks * ticks * 0.1,
    facing,
    wingspread: 0.6 + 0.1 * (now * 0.35).sin(),
  }
}

// It drops onto her tail with its wings folded, misses, and climbs away.
fn dive(hillside: Hillside, rest: Rest, now: F64) -> Flight {
  ticks = now - F64(end_of(rest))
  gliding = glide(hillside, rest, now)
  closeness = ease(ticks / 6.0) - ease((ticks - 14.0) / 16.0)
  Flight {
    ground: gliding.ground.moved_to(motion.hare_at(hillside, now - 3.0).ground, closeness),
    height: gliding.height + (40.0 - gliding.height) * closeness,
    facing: gliding.facing,
    wingspread: gliding.wingspread - 0.2 * closeness,
  }
}

// One side of the bird, from its beak round its wing to its tail.
const half_hawk = "M38 0L31 -5L20 -7C27 -25 25 -42 18 -58L11 -84L8 -68L2 -86L0 -68L-7 -82L-7 -65"
  + "L-14 -74L-12 -57C-21 -40 -19 -20 -14 -8L-24 -6L-50 -16Q-56 -7 -56 1L38 1Z"

const bars = "M4 -12Q9 -36 3 -60M-7 -14Q-4 -36 -6 -52M-36 0V-8M-45 0V-12"

pub fn Flight.draw(self, pen: Pen) {
  (half, barring) = (Path2D(half_hawk), Path2D(bars))
  for side in [-1.0, 1.0] {
    pen.save()
    pen.translate(@ground.x, @ground.y + 44.0)
    pen.scale(@facing, side * @wingspread * 0.55)
    fill(pen, half, "#1a162830")
    pen.restore()
  }

  for side in [-1.0, 1.0] {
    pen.save()
    pen.translate(@ground.x, @ground.y - @height)
    pen.transform(@facing * 1.25, 0, -0.3 * side * @facing, side * @wingspread * 1.6, 0, 0)
    fill(pen, half, if side > 0.0 { "#33292b" } else { "#453733" })
    stroke(pen, barring, "#a58f7866", 2.5)
    pen.restore()
  }
}
