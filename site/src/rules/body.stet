// The hare's body, as forty patches of fur.

pub type Part = ears | feet | face | rump | flanks | back

// A patch's middle is measured from the middle of a resting hare, who faces right. y points down.
pub data Patch { part: Part, x: Int, y: Int }

pub const patch_count = 40

// A patch's place in `patches`.
pub type PatchNumber = Int where 0 <= it < patch_count

// The patches are listed in the order in which they turn white.
pub const patches: List<Patch> = fur(:ears, [
  (17, -58), (35, -63), (24, -47), (38, -50), (32, -34), (41, -37),
])
  + fur(:feet, [(42, 33), (2, 34), (31, 30), (-20, 34)])
  + fur(:face, [(62, -8), (51, -3), (40, -6), (54, -17), (36, -17), (45, -24)])
  + fur(:rump, [(-58, 14), (-42, 23), (-47, 10), (-29, 24), (-35, 13), (-40, 3), (-26, 5)])
  + fur(:flanks, [(32, 18), (16, 22), (0, 23), (-14, 21), (27, 7), (13, 10), (-1, 10), (-13, 7)])
  + fur(:back, [(-41, -10), (21, -7), (-28, -8), (7, -6), (-10, -7)])
  + fur(:back, [(-30, -20), (14, -18), (-1, -19), (-16, -21)])

fn fur(part: Part, middles: [(Int, Int)]) -> List<Patch> {
  middles.map(((x, y)) => Patch { part, x, y })
}

// The molt finishes each part before it starts the next, from the ears and feet to the back.
claim patches.size == patch_count
claim every i in 1..patch_count { Int(patches[i - 1].part) <= Int(patches[i].part) }

pub fn Part.size(self) -> Int { patches.count(patch => patch.part == self) }
