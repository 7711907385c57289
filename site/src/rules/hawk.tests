import ./calendar { noon_of }
import ./hillside { made_up }
import ./season { Season }

fn sight_on(hillside: Hillside, white: Int) -> Sight {
  look(Coat.with_white(white), hillside, hillside.round[0], 100)
}

fn glare_on_snow(shelter: Shelter, white: Int) -> Int {
  sight_on(made_up(shelter, _ => 50), white).glare()
}

fn glare_on_earth(shelter: Shelter, white: Int) -> Int {
  sight_on(made_up(shelter, _ => 150), white).glare()
}

test "a coat of the wrong color stands out wherever the shelter leaves it showing" {
  expect Shelter.all.map(shelter => glare_on_snow(shelter, 0)) == [12, 23, 22, 21, 17, 19]
  expect Shelter.all.map(shelter => glare_on_earth(shelter, 40)) == [12, 23, 22, 21, 17, 19]
  expect Shelter.all.all(shelter => glare_on_snow(shelter, 40) + glare_on_earth(shelter, 0) == 0)
}

test "a half-changed coat is perfect both on the snowy top and at the bare foot of the hill" {
  expect glare_on_snow(:boulder, 20) == 0 and glare_on_earth(:bracken, 20) == 0
}

test "each patch is compared with the ground on its own side" {
  // There's snow in front of her, where her face is, and none behind her.
  hillside = made_up(:juniper, spot => if spot.column >= 60 { 50 } else { 150 })
  (nose, tail) = (10, 16)
  expect sight_on(hillside, 0).stands_out(nose) and not sight_on(hillside, 0).stands_out(tail)
  expect sight_on(hillside, 40).stands_out(tail) and not sight_on(hillside, 40).stands_out(nose)
}

test "two spots of a patch's color hide it, and one doesn't" {
  // The spot nearest to her nose is the seventh.
  nose = 10
  expect blends_in(nose, true, List.filled_by(ring_size, i => i == 4 or i == 8))
  expect not blends_in(nose, true, List.filled_by(ring_size, i => i == 3 or i == 6 or i == 9))
}

test "snow over the rest of the hill doesn't help a white hare on a bare spot" {
  hillside = made_up(:grass, spot => {
    if 51 <= spot.column <= 69 and 31 <= spot.row <= 49 { 150 } else { 50 }
  })

  expect sight_on(hillside, 40).glare() == 21
}

expect [3, 4, 9, 10].map(glare => verdict_for(glare))
  == [:unseen, :second_look, :second_look, :dive]

const readme: Str = embed "../../../README.md"

// The positions in the ring that count for a patch, by README.md's table, which counts from 1.
fn spots_by_readme(patch: PatchNumber) -> List<Int> {
  row = readme.lines().first_where(line => line.starts_with("| {patches[patch].part.name} |"))
  cells = (row else panic("the table has no row for this part")).split('|').list()
  first_patch = number_in(cells[2].cut_text("–").0)
  nearest = number_in(cells[3].split(',').list()[patch + 1 - first_patch])
  [-2, -1, 0, 1, 2].map(step => (nearest - 1 + step).floor_mod(24))
}

fn number_in(text: Str) -> Int { text.trim().to_int() else panic("that isn't a number") }

fn glare_by_readme(sight: Sight) -> Int {
  patch_numbers.count(patch => {
    matches = spots_by_readme(patch).count(i => sight.ground[i] == sight.coat.is_white(patch))
    is_exposed(patch, sight.place.shelter) and matches < 2
  })
}

test "README.md's rule gives the hawk's count at noon on 5 November, on the first hillside" {
  sight = Season(1).sight_at(noon_of(4), Coat.with_white(4))
  expect sight.glare() == 3 and sight.exposed_count() == 12 and sight.verdict() == :unseen
  expect glare_by_readme(sight) == 3
}

// With only two spots of its color, a patch blends in just when both of them count.
test "the spots that count for each patch are the ones that README.md gives" {
  (patch, is_white) = (each(0..patch_count), each(true, false))
  spots = spots_by_readme(patch)
  for one in 0..ring_size {
    for other in 0..one {
      ground = List.filled_by(ring_size, i => (i == one or i == other) == is_white)
      expect blends_in(patch, is_white, ground) == (spots.has(one) and spots.has(other))
    }
  }
}
