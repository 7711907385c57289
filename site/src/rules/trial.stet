// How a coat that she hasn't grown yet would do in each of her places, as far as the forecast says.
import ./autumn { Autumn, Pass }
import ./body { PatchNumber }
import ./calendar { Rest, Tick, TimeOfDay, end_of, rests_per_day }
import ./coat { Coat, WhiteCount, ticks_per_patch }
import ./forecast { Outlook, most_centimeters }
import ./hawk { Sight, Verdict, look, same_patches_give_the_same_glare, verdict_for }
import ./hillside { Hillside, Place }
import ./weather { centimeters, deepest }

// Both ends are included.
pub data Range { low: Int, high: Int }

// One rest on a forecast day.
pub data Cell {
  rest: Rest,
  // The coat that's judged, which is less than the trial's if she couldn't grow that in time.
  white: WhiteCount,
  // The centimeters that may be lying as the rest ends.
  snow: Range,
  // How many patches stand out at each millimeter that rounds into that range, from the least up.
  glares: List<Int> where it.size > 0,
}

// One of her places. `now` is what a hawk would see there on the snow that's lying.
pub data Row { time: TimeOfDay, now: Sight, cells: List<Cell> }

// Her places in the order of her day, each with a cell for every day of the forecast.
pub fn try_coat(autumn: Autumn, white: WhiteCount) -> List<Row> {
  claim result.size == 3
  claim every stop, row in result {
    Int(row.time) == stop and row == row_for(autumn, white, row.time)
  }

  TimeOfDay.all.map(time => row_for(autumn, white, time))
}

fn row_for(autumn: Autumn, white: WhiteCount, time: TimeOfDay) -> Row {
  spec season = autumn.season
  spec shelter = season.hillside.round[Int(time)]
  claim result.time == time and result.cells.size == min(4, 23 - autumn.day())
  claim result.now == look(Coat.with_white(white), season.hillside, shelter, autumn.snow_depth())
  claim every i, cell in result.cells { cell.rest == (autumn.day() + 1 + i) * 3 + Int(time) }

  // A cell's coat can be grown in time. If it's less than the trial's, one more patch couldn't be.
  claim every cell in result.cells {
    growth = autumn.coat.growth + end_of(cell.rest) - autumn.tick
    cell.white * 8 <= growth
      and (cell.white == white or (cell.white < white and growth < (cell.white + 1) * 8))
  }

  // Its range is the forecast's, widened for the time of day, and it has no count from outside
  // that.
  spec under = [5, 0, 4][Int(time)]
  spec over = [4, 0, 5][Int(time)]
  claim every i, outlook in season.forecast(autumn.day()) {
    snow = result.cells[i].snow
    snow.low == max(outlook.low - under, 0) and snow.high == min(outlook.high + over, 30)
  }

  claim every cell in result.cells {
    every i, glare in cell.glares {
      depth = max(cell.snow.low * 10 - 5, 0) + i
      depth <= 300
        and cell.snow.low <= centimeters(depth) <= cell.snow.high
        and glare == look(Coat.with_white(cell.white), season.hillside, shelter, depth).glare()
    }
  }

  // The snow that really comes is in the cell's range, and so is the count that a hawk would find.
  claim every cell in result.cells {
    cell.snow.low <= centimeters(season.weather.depth_at(end_of(cell.rest))) <= cell.snow.high
  }

  claim every cell in result.cells {
    cell.glares.has(season.sight_at(end_of(cell.rest), Coat.with_white(cell.white)).glare())
  }

  hillside = autumn.season.hillside
  place = hillside.round[Int(time)]
  cells = autumn.season.forecast(autumn.day()).map(outlook => {
    rest = Rest(outlook.day * rests_per_day + Int(time))
    judged = grown_by(end_of(rest), autumn, white)
    snow = possible_snow(outlook, time)
    Cell { rest, white: judged, snow, glares: glares_over(snow, judged, hillside, place) }
  })

  Row { time, now: look(Coat.with_white(white), hillside, place, autumn.snow_depth()), cells }
}

// As much of a coat as she could have at a later tick, by holding from now.
fn grown_by(tick: Tick, autumn: Autumn, white: WhiteCount) -> WhiteCount {
  min(white, (autumn.coat.growth + tick - autumn.tick) / ticks_per_patch)
}

// The forecast is for noon. From one rest to the next, up to 5 cm can fall and up to 4 can melt.
fn possible_snow(outlook: Outlook, time: TimeOfDay) -> Range {
  (under, over) = match time {
    :morning => (5, 4)
    :noon => (0, 0)
    :evening => (4, 5)
  }

  Range { low: max(outlook.low - under, 0), high: min(outlook.high + over, most_centimeters) }
}

// Every depth is tried, since a half-changed coat may do best between the ends of a range.
fn glares_over(snow: Range, white: WhiteCount, hillside: Hillside, place: Place) -> List<Int> {
  (least, most) = (max(snow.low * 10 - 5, 0), min(snow.high * 10 + 4, deepest))
  coat = Coat.with_white(white)
  List.filled_by(most - least + 1, i => look(coat, hillside, place, least + i).glare())
}

// The fewest and the most patches that could stand out.
pub fn Cell.glare(self) -> Range {
  claim @glares.has(result.low) and @glares.has(result.high)
  claim every glare in @glares { result.low <= glare <= result.high }

  (some(low), some(high)) = (@glares.min(), @glares.max()) else panic("some depth is possible")
  Range { low, high }
}

// A run of depths that have the same verdict.
pub data Stretch { verdict: Verdict, millimeters: Int }

// The verdicts from the least snow to the most.
pub fn Cell.strip(self) -> List<Stretch> {
  var strip = List<Stretch>()
  for glare in @glares {
    verdict = verdict_for(glare)
    if strip.last()?.verdict == verdict {
      strip[strip.size - 1].millimeters += 1
    } else {
      strip.push(Stretch { verdict, millimeters: 1 })
    }
  }

  strip
}

// However play goes on from a trial, a hawk that meets a cell's coat finds a count in its range.
pub proof fn is_honest(
  autumn: Autumn,
  white: WhiteCount,
  row: Row,
  cell: Cell,
  later: Autumn,
  pass: Pass,
) {
  require try_coat(autumn, white).has(row) and row.cells.has(cell)
  require identical(later.season, autumn.season) and later.passes.has(pass)
  require pass.rest == cell.rest and pass.sight.coat.white_count() == cell.white
  claim cell.glare().low <= pass.sight.glare() <= cell.glare().high

  spec tried = autumn.season.sight_at(end_of(cell.rest), Coat.with_white(cell.white))

  // The two sights differ only in part-grown fur, which a hawk doesn't see.
  prove tried.place == pass.sight.place and tried.ground == pass.sight.ground
  prove every patch: PatchNumber { tried.stands_out(patch) == pass.sight.stands_out(patch) }
  same_patches_give_the_same_glare(tried, pass.sight)
}

// Two autumns that look the same today have the same trial, whatever snow and hawks are coming.
pub proof fn gives_nothing_away(one: Autumn, other: Autumn, white: WhiteCount) {
  require identical(one.season.hillside, other.season.hillside)
  require one.tick == other.tick and one.coat == other.coat
  require one.snow_depth() == other.snow_depth()
  require one.season.forecast(one.day()) == other.season.forecast(other.day())
  claim try_coat(one, white) == try_coat(other, white)
}
