// What the player is told about each resting place, for comparing with the forecast.
import ./autumn { Autumn }
import ./calendar { TimeOfDay, rests_per_day, time_of }
import ./hawk { Sight, look, ring, spot_at }
import ./hillside { Hillside, Place }
import ./weather { centimeters }

// The depths on the summit, in centimeters, at which the first of the ground around a place turns
// white, and half of it, and the last of it.
pub data Settling { first: Int, half: Int, last: Int }

pub fn settling_at(hillside: Hillside, place: Place) -> Settling {
  depths = ring.map(offset => centimeters(hillside.settling_depth(spot_at(place, offset)))).sorted()
  Settling { first: depths[0], half: depths[depths.size / 2], last: depths[depths.size - 1] }
}

// `sight` is what a hawk would see, if she were there now. `stop` is the position in her round.
pub data Prospect {
  key stop: Int,
  time: TimeOfDay,
  is_current: Bool,
  sight: Sight,
  settling: Settling,
}

// The three places, from the top of the hill down.
pub fn prospects(autumn: Autumn) -> List<Prospect> {
  // Just one is marked as where she is, and it says what a hawk would really find.
  claim result.size == 3 and result.count(prospect => prospect.is_current) == 1
  claim every prospect in result {
    if prospect.is_current {
      prospect.sight == autumn.season.sight_at(autumn.tick, autumn.coat)
    }
  }

  // Each of her three places is judged with the coat and the snow that there are now.
  claim every prospect in result {
    place = autumn.season.hillside.round[prospect.stop]
    prospect.sight == look(autumn.coat, autumn.season.hillside, place, autumn.snow_depth())
  }

  hillside = autumn.season.hillside
  in_round_order = List.filled_by(rests_per_day, stop => Prospect {
    stop,
    time: time_of(stop),
    is_current: stop == autumn.rest() % rests_per_day,
    sight: look(autumn.coat, hillside, hillside.round[stop], autumn.snow_depth()),
    settling: settling_at(hillside, hillside.round[stop]),
  })

  in_round_order.sorted_by(prospect => prospect.sight.place.row)
}
