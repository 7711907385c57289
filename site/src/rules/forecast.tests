import random

test "a day's range only narrows as the day comes nearer" (seed: Int) {
  var rng = random.new(seed)
  weather = Weather.roll(edit rng)
  forecaster = Forecaster.roll(edit rng)
  for day in 4..day_count {
    for today in day - 4..day - 1 {
      earlier = forecaster.outlook(weather, today, day)
      later = forecaster.outlook(weather, today + 1, day)
      expect earlier.low <= later.low and later.high <= earlier.high
    }
  }
}

test "the truth can be at either end of a range" {
  var rng = random.new(1)
  weather = Weather.roll(edit rng)
  hopeful = Forecaster { leans: List.filled(day_count, Percent(100)) }
  gloomy = Forecaster { leans: List.filled(day_count, Percent(0)) }

  // There's no snow on the second day, and 30 cm on the last.
  expect gloomy.outlook(weather, 0, 1) == Outlook { day: 1, low: 0, high: 5 }
  expect hopeful.outlook(weather, 19, 23) == Outlook { day: 23, low: 16, high: 30 }
  expect hopeful.forecast(weather, 21).map(outlook => outlook.day) == [22, 23]
}
