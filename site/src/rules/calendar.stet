// An autumn's time. Each day has three rests, and each rest is a run of ticks.

pub const day_count = 24
pub const rests_per_day = 3
pub const ticks_per_rest = 48
pub const rest_count = day_count * rests_per_day
pub const last_tick = rest_count * ticks_per_rest - 1

// These all count from zero.
pub type Day = Int where 0 <= it < day_count
pub type Rest = Int where 0 <= it < rest_count
pub type Tick = Int where 0 <= it <= last_tick

pub type TimeOfDay = morning | noon | evening

pub fn rest_at(tick: Tick) -> Rest { tick / ticks_per_rest }
pub fn day_of(rest: Rest) -> Day { rest / rests_per_day }
pub fn end_of(rest: Rest) -> Tick { (rest + 1) * ticks_per_rest - 1 }
pub fn noon_of(day: Day) -> Tick { end_of(day * rests_per_day + 1) }
pub fn time_of(rest: Rest) -> TimeOfDay { TimeOfDay.all[rest % rests_per_day] }
pub fn date(day: Day) -> Text { "{day + 1} November" }

expect [47, 48, 143, 144].map(tick => day_of(rest_at(tick))) == [0, 0, 0, 1]
expect time_of(rest_at(noon_of(5))) == :noon and date(day_of(rest_at(last_tick))) == "24 November"
