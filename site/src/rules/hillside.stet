// The hillside is a grid of spots. Each turns white once the snow on the summit is deep enough.
import random { Rng }
import ./calendar { Rest, rests_per_day }
import ./noise { Noise, blend, ease }
import ./shelter { Height, Shelter }
import ./weather { Depth }

pub const columns = 121
pub const rows = 71

// How far apart the spots are, in the units that the hare's body is measured in.
pub const spacing = 10

// No spot needs more snow than this, so winter covers them all.
const last_to_settle = 265

pub data Spot { column: Int, row: Int } where 0 <= column < columns and 0 <= row < rows

// A resting place, which is far enough from the edges to have ground all round it.
pub data Place { shelter: Shelter, column: Int, row: Int }
  where 10 <= column < columns - 10 and 10 <= row < rows - 10

pub type Hillside { settling_depths: List<Depth>, pub readonly round: List<Place> }
  claim @settling_depths.size == columns * rows and @round.size == rests_per_day

// The least depth on the summit at which this spot is white.
pub fn Hillside.settling_depth(self, spot: Spot) -> Depth {
  @settling_depths[spot.row * columns + spot.column]
}

pub fn Hillside.is_snowy(self, spot: Spot, depth: Depth) -> Bool { depth >= @settling_depth(spot) }

// She visits the same places in the same order every day.
pub fn Hillside.place_for(self, rest: Rest) -> Place { @round[rest % rests_per_day] }

pub fn Hillside.summit(self) -> Place {
  @round.min_by(place => place.row) else panic("a round has three places")
}

pub fn Hillside.roll(edit rng: Rng) -> Hillside {
  round = roll_round(edit rng)
  noise = Noise.roll(edit rng)
  settling_depths = List.filled_by(columns * rows, i => {
    depth_to_settle(Spot { column: i % columns, row: i / columns }, round, noise)
  })

  Hillside { settling_depths, round }
}

// There's one place at each height, and each has a third of the hill's width to itself.
fn roll_round(edit rng: Rng) -> List<Place> {
  claim result.size == rests_per_day

  var lanes = [26, 60, 94]
  rng.shuffle(edit lanes)
  var round = List.filled_by(rests_per_day, i => roll_place(Height.all[i], lanes[i], edit rng))
  rng.shuffle(edit round)
  round
}

table usual_row(height: Height) -> Int {
  :high   => 31
  :middle => 45
  :low    => 58
}

fn roll_place(height: Height, lane: Int, edit rng: Rng) -> Place {
  shelters = Shelter.all.filter(shelter => shelter.height == height)
  Place {
    shelter: shelters[rng.below(shelters.size)],
    column: lane + rng.between(-4, 4),
    row: usual_row(height) + rng.between(-1, 1),
  }
}

// Snow settles from the top of the hill down, in drifts. Each resting place is on a level shelf.
fn depth_to_settle(spot: Spot, round: [Place], noise: Noise) -> Depth {
  (x, y) = (F64(spot.column), F64(spot.row))
  var depth = slope_depth(spot.row) + 48.0 * noise.at(x / 17.0, y / 7.0)
  for place in round {
    depth = blend(depth, slope_depth(place.row), shelf_weight(spot, place))
  }

  drifts = 26.0 * noise.at(x / 6.5 + 11.0, y / 3.1) + 11.0 * noise.at(x / 2.7, y / 1.6 + 17.0)
  (depth + drifts).to_int_clamped(5, last_to_settle)
}

fn slope_depth(row: Int) -> F64 { 58.0 + 5.0 * F64(row - usual_row(:high)) }

// This is 1 around a resting place, and fades to 0 further off.
fn shelf_weight(spot: Spot, place: Place) -> F64 {
  across = F64(spot.column - place.column) / 20.0
  down = F64(spot.row - place.row) / 15.0
  ease(1.5 - 1.5 * (across * across + down * down))
}
