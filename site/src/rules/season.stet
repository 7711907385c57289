// Everything about an autumn that the player can't change. It all comes from the seed.
import random { Rng }
import ./calendar { Day, Rest, Tick, end_of, rest_at }
import ./coat { Coat }
import ./forecast { Forecaster, Outlook }
import ./hawk { Sight, look, ring }
import ./hillside { Hillside, Spot }
import ./hindsight
import ./weather { Weather }

pub const hawk_count = 16
pub const highest_seed = 999_999

pub type Seed = Int where 1 <= it <= highest_seed

pub type Season {
  pub readonly seed: Seed,
  pub readonly hillside: Hillside,
  pub readonly weather: Weather,
  // A hawk passes as each of these rests ends. They're in order.
  pub readonly hawk_rests: List<Rest>,
  forecaster: Forecaster,
}
  claim @weather.is_gradual()
  claim @hawk_rests.size == 16
  claim every later in 0..16 {
    every earlier in 0..later { @hawk_rests[earlier] < @hawk_rests[later] }
  }

// `uses nothing` has the compiler check that this reads no clock, storage or outside randomness.
pub fn Season.new(seed: Seed) -> Season uses nothing {
  claim result.seed == seed

  // Its safest molt has no dive, and is half changed for at least three hawks.
  spec plan = hindsight.safest_plan(result)
  claim plan.risk.dives == 0 and plan.white_counts.count(white => 10 <= white <= 30) >= 3

  // About one season in six is worth playing, so this soon finds one.
  var rng = random.new(seed)
  loop {
    season = roll(seed, edit rng)
    if is_worth_playing(season) { return season }
  }
}

// The safest molt has to get past every hawk without a dive, and past most of them unseen. It also
// has to spend some time half changed, so that waiting for winter isn't all there is to it.
fn is_worth_playing(season: Season) -> Bool {
  plan = hindsight.safest_plan(season)
  half_changed = plan.white_counts.count(white => 10 <= white <= 30)
  plan.risk.dives == 0 and plan.risk.second_looks <= 5 and half_changed >= 3
}

fn roll(seed: Seed, edit rng: Rng) -> Season {
  Season {
    seed,
    hillside: Hillside.roll(edit rng),
    weather: Weather.roll(edit rng),
    hawk_rests: roll_hawk_rests(edit rng),
    forecaster: Forecaster.roll(edit rng),
  }
}

// The first day and a half is free of hawks. After that there's one about every fourth rest.
fn roll_hawk_rests(edit rng: Rng) -> List<Rest> {
  List.filled_by(hawk_count, i => Rest(4 + 4 * i + rng.below(3)))
}

pub fn Season.has_hawk_at(self, tick: Tick) -> Bool {
  tick == end_of(rest_at(tick)) and @hawk_rests.has(rest_at(tick))
}

// Whether a sight is of the shelter that she's in at this tick, with the snow that's round it then.
// A rest is 48 ticks long, and she goes round her three places in order.
pub spec fn Season.is_as_it_was(self, tick: Tick, sight: Sight) -> Bool {
  place = @hillside.round[tick / 48 % 3]
  sight.place == place and every i, offset in ring {
    spot = Spot { column: place.column + offset.across, row: place.row + offset.down }
    sight.ground[i] == (@weather.depth_at(tick) >= @hillside.settling_depth(spot))
  }
}

// What a hawk would see at this tick, if the hare wore this coat.
pub fn Season.sight_at(self, tick: Tick, coat: Coat) -> Sight {
  claim result.coat == coat and @is_as_it_was(tick, result)

  look(coat, @hillside, @hillside.place_for(rest_at(tick)), @weather.depth_at(tick))
}

pub fn Season.forecast(self, today: Day) -> List<Outlook> {
  claim result.size == min(4, 23 - today)

  // Each range holds this season's own snow, to the nearest centimeter, as that day's second rest
  // ends.
  claim every i, outlook in result {
    depth = @weather.depth_at((today + 1 + i) * 144 + 95)
    outlook.day == today + 1 + i and outlook.low * 10 - 5 <= depth < outlook.high * 10 + 5
  }

  claim every i, outlook in result { outlook.high - outlook.low <= 5 + 3 * i }

  @forecaster.forecast(@weather, today)
}

// A day's range only narrows from one forecast to the next.
pub proof fn a_range_only_narrows(season: Season, today: Day, earlier: Outlook, later: Outlook) {
  require today < 23 and earlier.day == later.day
  require season.forecast(today).has(earlier) and season.forecast(today + 1).has(later)
  claim earlier.low <= later.low and later.high <= earlier.high
}
