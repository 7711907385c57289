import random
import ./calendar { day_of }
import ./weather { centimeters }

test "a coat can do better between the ends of a range than at either" {
  boulder = try_coat(Autumn(1), 6)[1].cells[3]
  expect boulder.snow == Range { low: 2, high: 16 } and boulder.glare() == Range { low: 0, high: 6 }
  expect boulder.glares.first() == 6 and boulder.glares.last() == 6
  expect boulder.strip().map(stretch => stretch.verdict) == [:second_look, :unseen, :second_look]
}

fn whitest_tomorrow(autumn: Autumn) -> List<Int> {
  try_coat(autumn, 40).map(row => Int(row.cells[0].white))
}

test "part-grown fur counts toward the coat that she could have" {
  var idle = Autumn(1), eager = Autumn(1)
  expect whitest_tomorrow(idle) == [23, 29, 35]
  for tick in 0..8 {
    idle.step(false)
    eager.step(tick == 0)
  }

  expect whitest_tomorrow(idle) == [22, 28, 34]
  expect whitest_tomorrow(eager) == [23, 29, 35] and eager.coat.white_count() == 0
}

test "the cells run out with the forecast, and their snow stops at 30 cm" {
  var autumn = Autumn(1)
  while autumn.day() < 22 { autumn.step(autumn.tick < 24 or autumn.day() >= 14) }
  snow =
    try_coat(autumn, 40).flat_map(row => row.cells.map(cell => (cell.snow.low, cell.snow.high)))
  expect snow == [(23, 30), (28, 30), (24, 30)]
  while autumn.day() < 23 { autumn.step(false) }
  expect try_coat(autumn, 40).map(row => row.cells.size) == [0, 0, 0]
}

// Works a cell out the slow way, by growing the coat tick by tick and rounding every depth.
fn check_cell(autumn: Autumn, white: WhiteCount, cell: Cell) {
  var coat = copy autumn.coat
  for _ in autumn.tick..end_of(cell.rest) {
    if coat.white_count() < white { coat.molt() }
  }

  expect cell.white == coat.white_count()

  met = autumn.season.sight_at(end_of(cell.rest), coat)
  expect cell.glare().low <= met.glare() <= cell.glare().high

  var sights = List<Sight>()
  for depth in 0..=300 {
    if cell.snow.low <= centimeters(depth) <= cell.snow.high {
      sights.push(look(coat, autumn.season.hillside, met.place, depth))
    }
  }

  expect cell.glares == sights.map(sight => sight.glare())
  expect cell.strip().flat_map(stretch => List.filled(stretch.millimeters, stretch.verdict))
    == sights.map(sight => sight.verdict())
}

test "all through an autumn, each cell matches a slow model and holds what a hawk would find" {
  seed = each(1, 2, 7, 999_999)
  var autumn = Autumn(seed), rng = random.new(seed)
  while not autumn.is_over() {
    white = rng.between(autumn.coat.white_count(), 40)
    for stop, row in try_coat(autumn, white) {
      for i, cell in row.cells {
        expect day_of(cell.rest) == autumn.day() + 1 + i and cell.rest % 3 == stop
        check_cell(autumn, white, cell)
      }
    }

    for _ in 0..rng.between(1, 400) { autumn.step(rng.chance(0.08)) }
  }
}
