import random

fn rolled(seed: Int) -> Hillside {
  var rng = random.new(seed)
  Hillside.roll(edit rng)
}

// A hillside for other tests, whose snow settles as they choose.
pub fn made_up(shelter: Shelter, settling_depth: fn(Spot) -> Depth) -> Hillside {
  Hillside {
    settling_depths: List.filled_by(columns * rows, i => {
      settling_depth(Spot { column: i % columns, row: i / columns })
    }),
    round: List.filled(rests_per_day, Place { shelter, column: 60, row: 40 }),
  }
}

test "the round has a place at each height, and snow reaches them from the top down" {
  hillside = rolled(each(1..=30))
  places = hillside.round.sorted_by(place => place.row)
  expect places.map(place => place.shelter.height) == [:high, :middle, :low]

  depths = places.map(at => hillside.settling_depth(Spot { column: at.column, row: at.row }))
  expect depths[0] < depths[1] < depths[2]
}

test "the hill is all brown with no snow, and all white in winter" {
  expect rolled(each(1..=5)).settling_depths.all(depth => 0 < depth <= 270)
}

test "the round is the same every day" {
  hillside = rolled(1)
  expect [0, 1, 2].map(rest => hillside.place_for(rest)) == hillside.round
  expect [69, 70, 71].map(rest => hillside.place_for(rest)) == hillside.round
}
