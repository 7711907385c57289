// One play through a season. The only thing that the player decides is when to molt.
import ./body { PatchNumber }
import ./calendar { Day, Rest, Tick, day_of, end_of, last_tick, rest_at }
import ./coat { Coat, WhiteCount }
import ./hawk { Sight, Verdict }
import ./season { Season, Seed }
import ./weather { Depth }

// She can outrun this many hawks, and the next one to dive catches her.
pub const most_escapes = 3

// A hawk that went over, and what it saw.
pub data Pass { key rest: Rest, sight: Sight }

pub type Autumn {
  pub readonly season: Frozen<Season>,
  pub readonly tick: Tick,
  pub readonly coat: Coat,
  pub readonly passes: List<Pass>,
  // How many patches were white as each rest ended.
  pub readonly white_by_rest: List<WhiteCount>,
}
  // The number of white patches never falls, and no patch turns brown again.
  claim every method { @coat.white_count() >= old @coat.white_count() }
  claim every method {
    every patch: PatchNumber {
      if old @coat.is_white(patch) { @coat.is_white(patch) }
    }
  }
  // Nothing that happens in play changes the weather, the hillside or when the hawks come.
  claim every method { identical(@season, old @season) }
  // Every hawk that has come is on record, once and in order, and no other is.
  claim @passes.size <= @season.hawk_rests.size
  claim every i, rest in @season.hawk_rests { (i < @passes.size) == (end_of(rest) <= @tick) }
  claim every i, pass in @passes { pass.rest == @season.hawk_rests[i] }
  // Each saw the place and the snow of its own moment, and what it saw is never rewritten.
  claim every pass in @passes { @season.is_as_it_was(end_of(pass.rest), pass.sight) }
  claim every method {
    @passes.size >= old @passes.size and @passes[..old @passes.size] == old @passes
  }
  // From each hawk to the next, and since the last, her coat has grown by at most one for each
  // tick.
  claim every i, pass in @passes {
    has_grown_to(@passes[..i], end_of(pass.rest), pass.sight.coat)
  }
  claim has_grown_to(@passes, @tick, @coat)
  // Nothing comes after a fourth dive.
  claim dives_in(@passes) <= 4
  claim if dives_in(@passes) == 4 {
    @passes.last() is some(pass) and is_dive(pass) and end_of(pass.rest) == @tick
  }

pub spec fn is_dive(pass: Pass) -> Bool { pass.sight.verdict() == :dive }
pub spec fn dives_in(passes: [Pass]) -> Int { passes.count(pass => is_dive(pass)) }

pub spec fn has_grown_to(passes: [Pass], tick: Tick, coat: Coat) -> Bool {
  last = passes.last() else return coat.growth <= tick
  0 <= coat.growth - last.sight.coat.growth <= tick - end_of(last.rest)
}

pub fn Autumn.new(seed: Seed) -> Autumn {
  claim identical(result.season, Frozen.of(Season(seed)))
  claim result.tick == 0 and result.coat.white_count() == 0 and result.passes.is_empty()

  Autumn {
    season: Frozen.of(Season(seed)),
    tick: 0,
    coat: Coat.brown(),
    passes: [],
    white_by_rest: [],
  }
}

pub fn Autumn.rest(self) -> Rest { rest_at(@tick) }
pub fn Autumn.day(self) -> Day { day_of(@rest()) }
pub fn Autumn.snow_depth(self) -> Depth { @season.weather.depth_at(@tick) }

pub fn Autumn.count_of(self, verdict: Verdict) -> Int {
  @passes.count(pass => pass.sight.verdict() == verdict)
}

pub fn Autumn.escapes(self) -> Int {
  claim result == dives_in(@passes) - if @is_caught() { 1 } else { 0 }

  min(@count_of(:dive), most_escapes)
}

pub fn Autumn.is_caught(self) -> Bool {
  claim result == (dives_in(@passes) == 4)

  @count_of(:dive) > most_escapes
}

// The fourth dive ends the autumn, and nothing else does until all 24 days have gone by.
pub fn Autumn.is_over(self) -> Bool {
  claim result == (dives_in(@passes) == 4 or @tick + 1 == 24 * 3 * 48)

  @tick == last_tick or @is_caught()
}

pub fn Autumn.was_caught_in(self, pass: Pass) -> Bool {
  claim every i, other in @passes {
    if other == pass { result == (is_dive(pass) and dives_in(@passes[..i]) == 3) }
  }

  @is_caught() and pass.rest == @rest()
}

// Lets one tick go by.
pub fn Autumn.step(edit self, is_molting: Bool) {
  claim if old @is_over() { identical(self, old self) } else { @tick == old @tick + 1 }

  // The coat changes when the player asks, and only then.
  claim if not is_molting { @coat == old @coat }
  claim if is_molting and not old @is_over() and not old @coat.is_all_white() {
    @coat.growth == old @coat.growth + 1
  }

  // Each hawk is recorded as it passes, with the coat and the ground as they are at that moment.
  claim if not old @is_over() and @season.has_hawk_at(@tick) {
    @passes == old @passes + [Pass { rest: @rest(), sight: @season.sight_at(@tick, @coat) }]
  } else {
    @passes == old @passes
  }

  if @is_over() { return }
  @tick += 1
  if is_molting { @coat.molt() }
  rest = rest_at(@tick)
  if @tick == end_of(rest) { @white_by_rest.push(@coat.white_count()) }
  if @season.has_hawk_at(@tick) {
    @passes.push(Pass { rest, sight: @season.sight_at(@tick, @coat) })
  }
}

// Two hares in one season have the same snow at the same time, whatever their coats.
pub proof fn weather_ignores_the_coat(one: Autumn, other: Autumn) {
  require identical(one.season, other.season) and one.tick == other.tick
  claim one.snow_depth() == other.snow_depth()
}
