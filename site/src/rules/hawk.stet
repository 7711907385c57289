// What a hawk sees. It compares the fur that a shelter leaves showing with a ring of ground around
// the hare, and it looks at nothing else.
import ./body { Patch, PatchNumber, patch_count, patches }
import ./coat { Coat }
import ./hillside { Hillside, Place, Spot, spacing }
import ./shelter { Shelter, exposes }
import ./weather { Depth }

pub const ring_size = 24

// No spot in the ring is more than this many columns or rows from the hare, who is 13 columns long.
pub const reach = 9

pub data Offset { across: Int, down: Int }
  where -reach <= across <= reach and -reach <= down <= reach

// The ring's spots, clockwise from the top.
pub const ring: List<Offset> = offsets([(0, -8), (2, -8), (4, -8), (6, -7), (8, -5), (9, -3)])
  + offsets([(9, -1), (9, 1), (8, 3), (6, 5), (4, 6), (2, 6)])
  + offsets([(0, 6), (-2, 6), (-4, 6), (-6, 5), (-8, 3), (-9, 1)])
  + offsets([(-9, -1), (-9, -3), (-8, -5), (-6, -7), (-4, -8), (-2, -8)])

fn offsets(pairs: [(Int, Int)]) -> List<Offset> {
  pairs.map(((across, down)) => Offset { across, down })
}

// For each patch, the position in the ring of the spot that's nearest to it. A tie goes to the
// earlier spot.
const nearest_spots: List<Int> = patches.map(patch => nearest_spot(patch))

fn nearest_spot(patch: Patch) -> Int {
  distances = ring.map(at => {
    (at.across * spacing - patch.x).pow(2) + (at.down * spacing - patch.y).pow(2)
  })

  distances.find(distances.min() else 0) else panic("the ring is empty")
}

// All that a hawk knows of the hillside, which is whether each spot in the ring is snowy.
pub type Ground = List<Bool> where it.size == ring_size

// This spells out README.md's number, so that the claims don't follow a change to `reach`.
spec fn is_within_reach(spot: Spot, place: Place) -> Bool {
  (spot.column - place.column).abs() <= 9 and (spot.row - place.row).abs() <= 9
}

pub fn spot_at(place: Place, offset: Offset) -> Spot {
  claim is_within_reach(result, place)

  Spot { column: place.column + offset.across, row: place.row + offset.down }
}

pub fn ground_around(hillside: Hillside, place: Place, depth: Depth) -> Ground {
  List.filled_by(ring_size, i => hillside.is_snowy(spot_at(place, ring[i]), depth))
}

pub fn is_exposed(patch: PatchNumber, shelter: Shelter) -> Bool {
  exposes(shelter, patches[patch].part)
}

// Five spots count for a patch: the nearest, and the two on each side of that along the ring. It
// blends in if at least two of them have its color. So on mottled ground, either color may do.
fn blends_in(patch: PatchNumber, is_white: Bool, ground: Ground) -> Bool {
  spec twice_round = ground + ground
  spec first = (nearest_spots[patch] + 22) % 24
  claim result == (twice_round[first..first + 5].count(is_snowy => is_snowy == is_white) >= 2)

  var matches = 0
  for step in -2..=2 {
    if ground[(nearest_spots[patch] + step).floor_mod(ring_size)] == is_white { matches += 1 }
  }

  matches >= 2
}

pub fn stands_out(patch: PatchNumber, coat: Coat, shelter: Shelter, ground: Ground) -> Bool {
  // Hidden fur never gives her away.
  claim if not is_exposed(patch, shelter) { not result }

  // On ground of one color, exposed fur stands out just when it's the other color.
  claim if ground.all(is_snowy => is_snowy) {
    result == (is_exposed(patch, shelter) and not coat.is_white(patch))
  }

  claim if ground.all(is_snowy => not is_snowy) {
    result == (is_exposed(patch, shelter) and coat.is_white(patch))
  }

  // On any ground, it's the patch's own color against its own five spots.
  claim if is_exposed(patch, shelter) {
    result != blends_in(patch, patch < coat.white_count(), ground)
  }

  is_exposed(patch, shelter) and not blends_in(patch, coat.is_white(patch), ground)
}

// A hare in a shelter at one moment, as a hawk would find her.
pub data Sight { coat: Coat, place: Place, ground: Ground }

pub fn look(coat: Coat, hillside: Hillside, place: Place, depth: Depth) -> Sight {
  Sight { coat, place, ground: ground_around(hillside, place, depth) }
}

pub fn Sight.stands_out(self, patch: PatchNumber) -> Bool {
  claim result
    == (is_exposed(patch, @place.shelter)
      and not blends_in(patch, patch < @coat.white_count(), @ground))

  stands_out(patch, @coat, @place.shelter, @ground)
}

// Whether this patch would stand out, if the shelter didn't hide it.
pub fn Sight.is_saved_by_shelter(self, patch: PatchNumber) -> Bool {
  not is_exposed(patch, @place.shelter) and not blends_in(patch, @coat.is_white(patch), @ground)
}

const patch_numbers: List<PatchNumber> = List.filled_by(patch_count, i => PatchNumber(i))
claim patch_numbers.size == patch_count and every i, patch in patch_numbers { patch == i }

pub fn Sight.glaring_patches(self) -> List<PatchNumber> {
  claim result.size == @glare()
  claim every patch: PatchNumber { result.has(patch) == @stands_out(patch) }
  claim every i in 1..result.size { result[i - 1] < result[i] }

  patch_numbers.filter(patch => @stands_out(patch))
}

// How many patches stand out.
pub fn Sight.glare(self) -> Int {
  claim 0 <= result <= @exposed_count() <= patch_count

  patch_numbers.count(patch => @stands_out(patch))
}

pub fn Sight.exposed_count(self) -> Int {
  patch_numbers.count(patch => is_exposed(patch, @place.shelter))
}

pub type Verdict = unseen | second_look | dive

// How many patches have to stand out for each verdict.
pub const glare_for_second_look = 4
pub const glare_for_dive = 10

pub fn verdict_for(glare: Int) -> Verdict {
  if glare >= glare_for_dive { return :dive }
  if glare >= glare_for_second_look { :second_look } else { :unseen }
}

pub fn Sight.verdict(self) -> Verdict {
  claim (result == :unseen) == (@glare() < 4) and (result == :dive) == (@glare() >= 10)

  verdict_for(@glare())
}

// A step in other proofs, which would otherwise look into how each patch is judged.
pub proof fn same_patches_give_the_same_glare(one: Sight, other: Sight) {
  require every patch: PatchNumber { one.stands_out(patch) == other.stands_out(patch) }
  claim one.glare() == other.glare()

  // Without this, the search is slow.
  count_same(patch_numbers, patch => one.stands_out(patch), patch => other.stands_out(patch))
}

// Change any hidden fur, and any ground beyond the hawk's reach, and the hawk judges just the same.
pub proof fn judges_only_exposed_fur_on_nearby_ground(
  place: Place,
  coat: Coat,
  hillside: Hillside,
  depth: Depth,
  other_coat: Coat,
  other_hillside: Hillside,
  other_depth: Depth,
) {
  require every patch: PatchNumber {
    if is_exposed(patch, place.shelter) { coat.is_white(patch) == other_coat.is_white(patch) }
  }

  require every spot: Spot {
    if is_within_reach(spot, place) {
      hillside.is_snowy(spot, depth) == other_hillside.is_snowy(spot, other_depth)
    }
  }

  spec sight = look(coat, hillside, place, depth)
  spec other_sight = look(other_coat, other_hillside, place, other_depth)
  claim every patch: PatchNumber { sight.stands_out(patch) == other_sight.stands_out(patch) }
  claim sight.verdict() == other_sight.verdict()

  // The whole ring is within reach, so both hawks see the same ground.
  prove sight.ground == other_sight.ground
  same_patches_give_the_same_glare(sight, other_sight)
}

// A hare is never troubled when all the fur that shows has the color of all the ground around her.
pub proof fn a_matching_hare_is_safe(sight: Sight, is_snowy: Bool) {
  require sight.ground.all(spot => spot == is_snowy)
  require every patch: PatchNumber {
    if is_exposed(patch, sight.place.shelter) { sight.coat.is_white(patch) == is_snowy }
  }

  claim sight.verdict() == :unseen
}
