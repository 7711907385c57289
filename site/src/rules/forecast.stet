// The forecast is vague but honest. It gives a range for each day, and the truth is in it.
import random { Rng }
import ./calendar { Day, day_count, noon_of }
import ./weather { Weather, centimeters }

pub const days_ahead = 4
pub const most_centimeters = 30

type Percent = Int where 0 <= it <= 100

// The range of centimeters that the snow may reach at noon on a day.
pub data Outlook { day: Day, low: Int, high: Int }

// For each day, how much of the range lies below the truth. Without this, the middle of the range
// would give the answer away.
pub type Forecaster { leans: List<Percent> }
  claim @leans.size == day_count

pub fn Forecaster.roll(edit rng: Rng) -> Forecaster {
  Forecaster { leans: List.filled_by(day_count, _ => Percent(rng.between(0, 100))) }
}

// What's said today about a later day. The range is wider for a day that's further off.
pub fn Forecaster.outlook(self, weather: Weather, today: Day, day: Day) -> Outlook {
  require today < day
  claim result.day == day
  claim 0 <= result.low <= centimeters(weather.depth_at(noon_of(day))) <= result.high
  claim result.high <= most_centimeters and result.high - result.low <= 2 + 3 * (day - today)

  truth = centimeters(weather.depth_at(noon_of(day)))
  width = 2 + 3 * (day - today)
  below = width * @leans[day] / 100
  Outlook { day, low: max(truth - below, 0), high: min(truth - below + width, most_centimeters) }
}

// The next few days, as far as the end of the autumn.
pub fn Forecaster.forecast(self, weather: Weather, today: Day) -> List<Outlook> {
  claim result.size == min(days_ahead, day_count - 1 - today)
  claim every i, outlook in result { outlook == @outlook(weather, today, today + 1 + i) }

  count = min(days_ahead, day_count - 1 - today)
  List.filled_by(count, i => @outlook(weather, today, today + 1 + i))
}
