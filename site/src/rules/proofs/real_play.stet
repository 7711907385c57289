// Ties the safest plan to real play: it can be played, and no way of playing beats it.
part of hindsight

import ../autumn { Autumn, Pass, dives_in }
import ../body { PatchNumber }
import ../calendar { last_tick }
import ../hawk { same_patches_give_the_same_glare }
import ../molts { glare_for }
import ../season { Seed }

spec fn molt_in(passes: [Pass]) -> List<WhiteCount> {
  passes.map(pass => pass.sight.coat.white_count())
}

spec fn harm_in(passes: [Pass]) -> Harm {
  Harm {
    dives: dives_in(passes),
    looks: passes.count(pass => pass.sight.verdict() == :second_look),
    glare: passes.sum(pass => pass.sight.glare()),
  }
}

// However she's played, a hare who meets all the hawks does no better than the safest plan.
pub proof fn no_play_beats_the_plan(autumn: Autumn, plan: Plan) {
  require autumn.passes.size == 16 and plan == safest_plan(autumn.season)
  claim plan.risk.harm().is_at_most(harm_in(autumn.passes))

  play_is_a_molt(autumn, 16)
}

// On every hillside, a hare who follows the safest plan sees the winter in, with no dive.
pub fn play_safely(seed: Seed) -> Autumn {
  claim result.season.seed == seed and result.tick == last_tick and dives_in(result.passes) == 0
  claim molt_in(result.passes) == safest_plan(result.season).white_counts
  claim harm_in(result.passes) == safest_plan(result.season).risk.harm()

  var autumn = Autumn(seed)
  plan = safest_plan(autumn.season)
  spec season = autumn.season
  while not autumn.is_over() {
    invariant identical(autumn.season, season)
    invariant molt_in(autumn.passes) == plan.white_counts[..autumn.passes.size]
    invariant is_on_course(autumn, plan.white_counts)

    proof if autumn.passes.size < 15 {
      any_start_is_possible(season, plan.white_counts, autumn.passes.size + 2)
    }

    wanted = plan.white_counts.get(autumn.passes.size) else 0
    autumn.step(autumn.coat.white_count() < wanted)
  }

  proof play_is_a_molt(autumn, autumn.passes.size)
  proof a_start_has_no_more_dives(season, plan.white_counts, autumn.passes.size)
  autumn
}

// She hasn't overshot the coat that's planned for the next hawk, and has time to reach it.
spec fn is_on_course(autumn: Autumn, molt: [WhiteCount]) -> Bool {
  hawk = autumn.passes.size
  white = molt.get(hawk) else return true
  rest = autumn.season.hawk_rests.get(hawk) else return true
  0 <= white * 8 - autumn.coat.growth <= end_of(rest) - autumn.tick
}

proof fn play_is_a_molt(autumn: Autumn, hawks: Int) {
  require 0 <= hawks <= autumn.passes.size

  spec passes = autumn.passes[..hawks]
  claim is_possible(autumn.season, molt_in(passes))
  claim harm_of(autumn.season, molt_in(passes)) == harm_in(passes)

  if hawks > 0 {
    play_is_a_molt(autumn, hawks - 1)
    only_whole_patches_show(autumn, hawks - 1)
    prove molt_in(passes)[..hawks - 1] == molt_in(autumn.passes[..hawks - 1])
  }
}

proof fn only_whole_patches_show(autumn: Autumn, hawk: Int) {
  require 0 <= hawk < autumn.passes.size

  spec sight = autumn.passes[hawk].sight
  claim sight.glare() == glare_for(autumn.season, hawk, sight.coat.white_count())

  spec tick = end_of(autumn.season.hawk_rests[hawk])
  spec planned = autumn.season.sight_at(tick, Coat.with_white(sight.coat.white_count()))

  // The two sights differ only in part-grown fur, which a hawk doesn't see.
  prove planned.place == sight.place and planned.ground == sight.ground
  prove every patch: PatchNumber { planned.stands_out(patch) == sight.stands_out(patch) }
  same_patches_give_the_same_glare(planned, sight)
}

proof fn any_start_is_possible(season: Season, molt: [WhiteCount], hawks: Int) {
  require is_possible(season, molt) and 0 <= hawks <= molt.size
  claim is_possible(season, molt[..hawks])
}

proof fn a_start_has_no_more_dives(season: Season, molt: [WhiteCount], hawks: Int) {
  require 0 <= hawks <= molt.size <= 16
  claim harm_of(season, molt[..hawks]).dives <= harm_of(season, molt).dives
}
