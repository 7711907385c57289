import random
import ./calendar { last_tick }

fn rolled(seed: Int) -> Weather {
  var rng = random.new(seed)
  Weather.roll(edit rng)
}

test "an autumn starts bare and ends deep in snow" (seed: Int) {
  weather = rolled(seed)
  expect weather.depth_at(0) == 0 and weather.depth_at(last_tick) >= 270
}

test "snow comes and goes before it stays" (seed: Int) {
  depths = rolled(seed).depths
  first_snow = depths.find_where(depth => depth >= 70) else panic("it never snowed")
  expect depths[first_snow..].any(depth => depth < 70)
}

test "the depth moves evenly through a rest" {
  var depths = List.filled(rest_count + 1, Depth(0))
  depths[1] = 48
  weather = Weather { depths }
  expect [0, 23, 47, 48, 95].map(tick => weather.depth_at(tick)) == [1, 24, 48, 47, 0]
  expect weather.fall_at(47) == 48 and weather.fall_at(48) == -48
}

expect [0, 4, 5, 300].map(depth => centimeters(depth)) == [0, 0, 1, 30]
