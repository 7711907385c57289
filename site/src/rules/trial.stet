// How a coat that she hasn't grown yet would do in each of her places, as far as the forecast says.
import ./autumn { Autumn }
import ./calendar { Rest, Tick, TimeOfDay, end_of, rests_per_day }
import ./coat { Coat, WhiteCount, ticks_per_patch }
import ./forecast { Outlook, most_centimeters }
import ./hawk { Sight, Verdict, look, verdict_for }
import ./hillside { Hillside, Place }
import ./weather { deepest }

// Both ends are included.
pub data Range { low: Int, high: Int }

// One rest on a forecast day.
pub data Cell {
  rest: Rest,
  // The coat that's judged, which is less than the trial's if she couldn't grow that in time.
  white: WhiteCount,
  // The centimeters that may be lying as the rest ends.
  snow: Range,
  // How many patches stand out at each millimeter that rounds into that range, from the least up.
  glares: List<Int>,
}

// One of her places. `now` is what a hawk would see there on the snow that's lying.
pub data Row { time: TimeOfDay, now: Sight, cells: List<Cell> }

// Her places in the order of her day, each with a cell for every day of the forecast.
pub fn try_coat(autumn: Autumn, white: WhiteCount) -> List<Row> {
  TimeOfDay.all.map(time => row_for(autumn, white, time))
}

fn row_for(autumn: Autumn, white: WhiteCount, time: TimeOfDay) -> Row {
  hillside = autumn.season.hillside
  place = hillside.round[Int(time)]
  cells = autumn.season.forecast(autumn.day()).map(outlook => {
    rest = Rest(outlook.day * rests_per_day + Int(time))
    judged = grown_by(end_of(rest), autumn, white)
    snow = possible_snow(outlook, time)
    Cell { rest, white: judged, snow, glares: glares_over(snow, judged, hillside, place) }
  })

  Row { time, now: look(Coat.with_white(white), hillside, place, autumn.snow_depth()), cells }
}

// As much of a coat as she could have at a later tick, by holding from now.
fn grown_by(tick: Tick, autumn: Autumn, white: WhiteCount) -> WhiteCount {
  min(white, (autumn.coat.growth + tick - autumn.tick) / ticks_per_patch)
}

// The forecast is for noon. From one rest to the next, up to 5 cm can fall and up to 4 can melt.
fn possible_snow(outlook: Outlook, time: TimeOfDay) -> Range {
  (under, over) = match time {
    :morning => (5, 4)
    :noon => (0, 0)
    :evening => (4, 5)
  }

  Range { low: max(outlook.low - under, 0), high: min(outlook.high + over, most_centimeters) }
}

// Every depth is tried, since a half-changed coat may do best between the ends of a range.
fn glares_over(snow: Range, white: WhiteCount, hillside: Hillside, place: Place) -> List<Int> {
  (least, most) = (max(snow.low * 10 - 5, 0), min(snow.high * 10 + 4, deepest))
  coat = Coat.with_white(white)
  List.filled_by(most - least + 1, i => look(coat, hillside, place, least + i).glare())
}

// The fewest and the most patches that could stand out.
pub fn Cell.glare(self) -> Range {
  (some(low), some(high)) = (@glares.min(), @glares.max()) else panic("some depth is possible")
  Range { low, high }
}

// A run of depths that have the same verdict.
pub data Stretch { verdict: Verdict, millimeters: Int }

// The verdicts from the least snow to the most.
pub fn Cell.strip(self) -> List<Stretch> {
  var strip = List<Stretch>()
  for glare in @glares {
    verdict = verdict_for(glare)
    if strip.last()?.verdict == verdict {
      strip[strip.size - 1].millimeters += 1
    } else {
      strip.push(Stretch { verdict, millimeters: 1 })
    }
  }

  strip
}
