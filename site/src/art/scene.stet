// Puts the whole picture together.
import browser
import random
import ../rules/coat { Coat }
import ../rules/season { Season }
import ../rules/weather { Depth }
import ./hare { Hare }
import ./land { Land }
import ./shelters { Cover }
import ./sketch { Pen }

// The drawings for one season. The covers are in the order of the hare's round.
pub type Scenery { land: Land, covers: List<Cover>, hare: Hare }

pub fn Scenery.new(season: Season) -> Scenery {
  var rng = random.stream(season.seed, 1)
  Scenery {
    land: Land(season.hillside, edit rng),
    covers: season.hillside.round.map(place => Cover(place.shelter, edit rng)),
    hare: Hare(),
  }
}

pub fn Scenery.draw(self, pen: Pen, season: Season, depth: Depth) {
  @land.draw(pen, land.snow_shape(season.hillside, depth))
  for i, place in season.hillside.round {
    middle = land.middle_of(place)
    pen.save()
    pen.translate(middle.x, middle.y)
    @covers[i].behind.draw(pen)
    if i == 0 { @hare.draw(pen, Coat.brown()) }
    @covers[i].in_front.draw(pen)
    pen.restore()
  }
}
