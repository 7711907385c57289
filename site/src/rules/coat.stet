// The coat, which can only get whiter.
import ./body { Part, PatchNumber, patch_count, patches }

// How many ticks of the clock the button has to be held for, to turn one patch white.
pub const ticks_per_patch = 8
pub const full_growth = patch_count * ticks_per_patch

pub type WhiteCount = Int where 0 <= it <= patch_count
pub type Growth = Int where 0 <= it <= full_growth

pub type Coat { pub readonly growth: Growth }
  // No patch turns brown again, whichever method is called.
  claim every method {
    every patch: PatchNumber {
      if old @is_white(patch) { @is_white(patch) }
    }
  }

pub fn Coat.brown() -> Coat {
  claim result.white_count() == 0

  Coat { growth: 0 }
}

// A coat to try out or to draw. It isn't a way to change one that a hare is wearing.
pub fn Coat.with_white(count: WhiteCount) -> Coat {
  claim result.white_count() == count

  Coat { growth: count * ticks_per_patch }
}

pub fn Coat.white_count(self) -> WhiteCount { @growth / ticks_per_patch }

pub fn Coat.is_white(self, patch: PatchNumber) -> Bool {
  claim result == (patch < @white_count())

  @growth >= (patch + 1) * ticks_per_patch
}

pub fn Coat.is_all_white(self) -> Bool { @growth == full_growth }

// The part that the molt has reached, or none once it's over.
pub fn Coat.turning_part(self) -> Part? { patches.get(@white_count())?.part }

// Grows white fur for one tick. What's grown toward a patch is kept, so short presses add up.
pub fn Coat.molt(edit self) {
  claim @growth == min(old @growth + 1, full_growth)

  if not @is_all_white() { @growth += 1 }
}
