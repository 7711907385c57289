// Puts the whole picture together.
import browser
import random
import ../rules/season { Season }
import ../rules/weather { Depth }
import ./land { Land }
import ./sketch { Pen }

pub type Scenery { land: Land }

pub fn Scenery.new(season: Season) -> Scenery {
  var rng = random.stream(season.seed, 1)
  Scenery { land: Land(season.hillside, edit rng) }
}

pub fn Scenery.draw(self, pen: Pen, season: Season, depth: Depth) {
  @land.draw(pen, land.snow_shape(season.hillside, depth))
}
