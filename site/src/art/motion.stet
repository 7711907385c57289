// Where the hare is at any moment. Time is in ticks here, with fractions between them.
import math { pi }
import ../rules/calendar { rest_count, ticks_per_rest }
import ../rules/hillside { Hillside }
import ../rules/noise { blend, ease }
import ./land
import ./point { Point, at }

// Each rest begins with the run from the last resting place.
const ticks_to_run = 24.0
const length_of_a_bound = 170.0

// `ground` is where she'd be if she weren't in the air. `facing` is 1 for right and -1 for left.
pub data Stride {
  ground: Point,
  lift: F64 = 0.0,
  tilt: F64 = 0.0,
  stretch: F64 = 0.0,
  facing: F64 = 1.0,
}

pub fn hare_at(hillside: Hillside, now: F64) -> Stride {
  rest = (now / F64(ticks_per_rest)).floor().to_int_clamped(0, rest_count - 1)
  to = land.middle_of(hillside.place_for(rest))
  run = (now - F64(rest * ticks_per_rest)) / ticks_to_run
  if rest == 0 or run >= 1.0 { return Stride { ground: to } }

  from = land.middle_of(hillside.place_for(rest - 1))
  along = blend(run, ease(run), 0.4)
  bound = (along * ((to - from).length() / length_of_a_bound).ceil()).floor_mod(1.0)
  arc = (bound * pi).sin()
  Stride {
    ground: from.moved_to(to, along),
    lift: 30.0 * arc,
    tilt: -0.3 * (bound * 2.0 * pi).sin(),
    stretch: arc,
    facing: (to.x - from.x).sign(),
  }
}

// Where her feet touch the ground.
pub fn Stride.footing(self) -> Point { @ground + at(0.0, 38.0) }
