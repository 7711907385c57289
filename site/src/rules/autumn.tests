// Plays to the end, molting whenever `wants_to_molt` says so.
pub fn played(seed: Seed, wants_to_molt: fn(Autumn) -> Bool) -> Autumn {
  var autumn = Autumn(seed)
  while not autumn.is_over() { autumn.step(wants_to_molt(autumn)) }
  autumn
}

test "a hare who molts at once is caught by the fourth hawk that dives at her" {
  autumn = played(1, _ => true)
  expect autumn.is_caught() and autumn.count_of(:dive) == 4 and autumn.escapes() == 3
  expect autumn.passes.last()?.rest == autumn.rest() and autumn.tick < last_tick
}

test "the snow and the hawks are the same whatever the player does" {
  seed = each(1..=3)
  var idle = Autumn(seed), eager = Autumn(seed)
  while not idle.is_over() and not eager.is_over() {
    idle.step(false)
    eager.step(true)
    expect idle.snow_depth() == eager.snow_depth() and idle.passes.size == eager.passes.size
  }

  expect idle.passes.size >= 4
}

test "the coat is noted as each rest ends" {
  var autumn = Autumn(1)
  for tick in 1..=150 { autumn.step(tick > 40 and tick <= 104) }
  expect autumn.white_by_rest == [0, 6, 8]
}

test "she lives through three dives, and the autumn stops at the fourth" {
  var autumn = Autumn(1)
  while autumn.count_of(:dive) < 4 {
    expect not autumn.is_over() and not autumn.passes.any(pass => autumn.was_caught_in(pass))
    autumn.step(false)
  }

  expect autumn.is_over() and autumn.escapes() == 3
  fatal = autumn.passes.filter(pass => autumn.was_caught_in(pass))
  expect fatal == [autumn.passes[autumn.passes.size - 1]]
}
