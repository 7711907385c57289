// Words for the claims about the safest molt. A molt is the number of white patches that she has
// for each hawk so far. These spell out README.md's numbers, so that they don't share the code's.
import ./calendar { end_of }
import ./coat { Coat, WhiteCount }
import ./season { Season }

pub spec fn last_count(molt: [WhiteCount]) -> Int { molt.last() else 0 }

// A molt is possible if it never goes back, and has eight ticks in which to grow each patch.
pub spec fn is_possible(season: Season, molt: [WhiteCount]) -> Bool {
  if molt.is_empty() { return true }
  hawk = molt.size - 1
  if hawk >= season.hawk_rests.size { return false }
  new_patches = molt[hawk] - last_count(molt[..hawk])
  is_possible(season, molt[..hawk]) and 0 <= new_patches * 8 <= ticks_before(season, hawk)
}

// The ticks from the hawk before this one, or from the start.
pub spec fn ticks_before(season: Season, hawk: Int) -> Int {
  require 0 <= hawk < season.hawk_rests.size

  end_of(season.hawk_rests[hawk]) - if hawk == 0 { 0 } else { end_of(season.hawk_rests[hawk - 1]) }
}

pub spec fn glare_for(season: Season, hawk: Int, white: WhiteCount) -> Int {
  opaque

  require 0 <= hawk < season.hawk_rests.size
  claim 0 <= result <= 40

  season.sight_at(end_of(season.hawk_rests[hawk]), Coat.with_white(white)).glare()
}

// A molt's dives, its second looks, and all the patches that stand out.
pub spec data Harm { dives: Int = 0, looks: Int = 0, glare: Int = 0 }

pub spec fn Harm.plus(self, glare: Int) -> Harm {
  Harm {
    dives: @dives + (if glare >= 10 { 1 } else { 0 }),
    looks: @looks + (if 4 <= glare < 10 { 1 } else { 0 }),
    glare: @glare + glare,
  }
}

pub spec fn Harm.is_at_most(self, other: Harm) -> Bool {
  if @dives != other.dives { return @dives < other.dives }
  if @looks != other.looks { @looks < other.looks } else { @glare <= other.glare }
}

pub spec fn harm_of(season: Season, molt: [WhiteCount]) -> Harm {
  claim 0 <= result.dives <= molt.size and 0 <= result.looks <= molt.size
  claim 0 <= result.glare <= molt.size * 40

  hawk = molt.size - 1
  if not (0 <= hawk < season.hawk_rests.size) { return Harm {} }
  harm_of(season, molt[..hawk]).plus(glare_for(season, hawk, molt[hawk]))
}
