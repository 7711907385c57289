// The safest molt that a season allows, for a hare who knows every snowfall and hawk in advance.
import ./body { patch_count }
import ./calendar { end_of }
import ./coat { Coat, WhiteCount, ticks_per_patch }
import ./hawk { Sight }
import ./molts { Harm, harm_of, is_possible, last_count, ticks_before }
import ./season { Season }

part proofs/real_play

// How badly things went. One dive is worse than any number of second looks, and so on down.
pub data Risk { dives: Int = 0, second_looks: Int = 0, glare: Int = 0 }
pub Risk is Ordered

pub fn Risk.after(self, sight: Sight) -> Risk {
  claim result.harm() == @harm().plus(sight.glare())

  Risk {
    dives: @dives + (if sight.verdict() == :dive { 1 } else { 0 }),
    second_looks: @second_looks + (if sight.verdict() == :second_look { 1 } else { 0 }),
    glare: @glare + sight.glare(),
  }
}

// How many patches to have white for each hawk, and what comes of that.
pub data Plan { risk: Risk = Risk {}, white_counts: List<WhiteCount> = [] }

pub spec fn Risk.harm(self) -> Harm { Harm { dives: @dives, looks: @second_looks, glare: @glare } }

// A plan for this many hawks, which can be followed and turns out as it says.
pub spec fn Plan.is_true(self, season: Season, hawks: Int) -> Bool {
  @white_counts.size == hawks
    and is_possible(season, @white_counts)
    and @risk.harm() == harm_of(season, @white_counts)
}

// Goes from hawk to hawk, keeping the safest plan that arrives at each coat.
pub fn safest_plan(season: Season) -> Plan {
  claim result.is_true(season, 16)
  claim never panics
  claim terminates

  // No molt has fewer dives, or as few with fewer second looks, or as few of both with less glare.
  claim every molt: List<WhiteCount> {
    if molt.size == 16 and is_possible(season, molt) {
      result.risk.harm().is_at_most(harm_of(season, molt))
    }
  }

  var plans: List<Plan> = [Plan {}], tick = 0
  for hawk, rest in season.hawk_rests {
    // There's a plan for each coat that she could have by now, and it's the safest way there.
    invariant are_true(plans, season, hawk), are_safest(plans, season, hawk)

    plans = extend_plans(plans, season, hawk, (end_of(rest) - tick) / ticks_per_patch)
    tick = end_of(rest)
  }

  safest_of(plans)
}

spec fn are_true(plans: [Plan], season: Season, hawks: Int) -> Bool {
  1 <= plans.size <= patch_count + 1 and every white, plan in plans {
    plan.is_true(season, hawks) and last_count(plan.white_counts) == white
  }
}

spec fn is_matched(molt: [WhiteCount], plans: [Plan], season: Season) -> Bool {
  last_count(molt) < plans.size
    and plans[last_count(molt)].risk.harm().is_at_most(harm_of(season, molt))
}

// No molt is safer than the plan that ends with the same coat.
spec fn are_safest(plans: [Plan], season: Season, hawks: Int) -> Bool {
  every molt: List<WhiteCount> {
    if molt.size == hawks and is_possible(season, molt) { is_matched(molt, plans, season) }
  }
}

// In both lists, a plan's position is the number of white patches that it ends with.
fn extend_plans(plans: [Plan], season: Season, hawk: Int, most_new_patches: Int) -> List<Plan> {
  proved require 0 <= hawk < 16 and most_new_patches == ticks_before(season, hawk) / 8
  proved require are_true(plans, season, hawk), are_safest(plans, season, hawk)
  claim are_true(result, season, hawk + 1)
  claim are_safest(result, season, hawk + 1)
  claim never panics

  brown = season.sight_at(end_of(season.hawk_rests[hawk]), Coat.brown())
  whitest = min(plans.size - 1 + most_new_patches, patch_count)
  List.filled_by(whitest + 1, white => {
    before = safest_of(plans[max(white - most_new_patches, 0)..min(white + 1, plans.size)])
    Plan {
      risk: before.risk.after(Sight { ..brown, coat: Coat.with_white(white) }),
      white_counts: before.white_counts + [white],
    }
  })
}

fn safest_of(plans: [Plan]) -> Plan {
  claim plans.has(result)
  claim every plan in plans { result.risk.harm().is_at_most(plan.risk.harm()) }

  plans.min_by(plan => plan.risk) else panic("a hare can always stay as she is")
}
