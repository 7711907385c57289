// A whole autumn's snow, which is settled before play begins. Nothing here knows about the coat.
import random { Rng }
import ./calendar { Tick, day_of, rest_at, rest_count, ticks_per_rest }

pub const deepest = 300

// The depth of the snow on the summit, in millimeters.
pub type Depth = Int where 0 <= it <= deepest

// The most that can fall, and the most that can melt, in one rest.
const fastest_fall = 50
const fastest_thaw = 40

// The depth as each rest begins, and then the depth as the last one ends.
pub type Weather { depths: List<Depth> }
  claim @depths.size == rest_count + 1

// From the end of one rest to the end of the next, at most 5 cm falls and at most 4 melts.
pub spec fn Weather.is_gradual(self) -> Bool {
  every rest in 0..rest_count { -40 <= @depths[rest + 1] - @depths[rest] <= 50 }
}

// The depth that the snow heads for on each day before winter. False snows and thaws take turns,
// and both tend to be deeper as the autumn goes on.
fn roll_targets(edit rng: Rng) -> List<Int> {
  winter_day = rng.between(15, 20)
  var targets: List<Int> = [0, 0]
  while targets.size < winter_day {
    day = targets.size
    snow = min(rng.between(70, 120) + day * rng.between(0, 11), deepest)
    targets.grow_by(rng.between(2, 3), snow)
    targets.grow_by(rng.between(2, 3), rng.between(0, day * 7))
  }

  targets.truncate(winter_day)
  targets
}

pub fn Weather.roll(edit rng: Rng) -> Weather {
  claim result.is_gradual()

  targets = roll_targets(edit rng)
  var depths: List<Depth> = [0]
  for rest in 0..rest_count {
    gap = (targets.get(day_of(rest)) else deepest) - depths[rest]
    change = gap.clamp(-rng.between(20, fastest_thaw), rng.between(25, fastest_fall))
    depths.push(depths[rest] + change)
  }

  Weather { depths }
}

// Within a rest, the snow falls or melts at an even rate.
pub fn Weather.depth_at(self, tick: Tick) -> Depth {
  spec first = @depths[tick / 48]
  spec last = @depths[tick / 48 + 1]
  claim min(first, last) <= result <= max(first, last)
  claim if tick % 48 == 47 { result == last }

  rest = rest_at(tick)
  gone = tick % ticks_per_rest + 1
  (@depths[rest] * (ticks_per_rest - gone) + @depths[rest + 1] * gone) / ticks_per_rest
}

// The millimeters that fall during this tick's rest. It's negative in a thaw.
pub fn Weather.fall_at(self, tick: Tick) -> Int {
  @depths[rest_at(tick) + 1] - @depths[rest_at(tick)]
}

// The depth to the nearest centimeter, which is how the player is told it.
pub fn centimeters(depth: Depth) -> Int { (depth + 5) / 10 }
