// The safest molt that a season allows, for a hare who knows every snowfall and hawk in advance.
import ./body { patch_count }
import ./calendar { Rest, end_of }
import ./coat { Coat, WhiteCount, ticks_per_patch }
import ./hawk { Sight }
import ./season { Season }

// How badly things went. One chase is worse than any number of second looks, and so on down.
pub data Risk { chases: Int = 0, second_looks: Int = 0, glare: Int = 0 }
pub Risk is Ordered

pub fn Risk.after(self, sight: Sight) -> Risk {
  Risk {
    chases: @chases + (if sight.verdict() == :chase { 1 } else { 0 }),
    second_looks: @second_looks + (if sight.verdict() == :second_look { 1 } else { 0 }),
    glare: @glare + sight.glare(),
  }
}

// How many patches to have white for each hawk, and what comes of that.
pub data Plan { risk: Risk = Risk {}, white_counts: List<WhiteCount> = [] }

// Goes from hawk to hawk, keeping the safest plan that arrives at each coat.
pub fn safest_plan(season: Season) -> Plan {
  var plans: List<Plan> = [Plan {}], tick = 0
  for rest in season.hawk_rests {
    plans = extend_plans(plans, season, rest, (end_of(rest) - tick) / ticks_per_patch)
    tick = end_of(rest)
  }

  safest_of(plans)
}

// In both lists, a plan's position is the number of white patches that it ends with.
fn extend_plans(plans: [Plan], season: Season, rest: Rest, most_new_patches: Int) -> List<Plan> {
  brown = season.sight_at(end_of(rest), Coat.brown())
  whitest = min(plans.size - 1 + most_new_patches, patch_count)
  List.filled_by(whitest + 1, white => {
    before = safest_of(plans[max(white - most_new_patches, 0)..min(white + 1, plans.size)])
    Plan {
      risk: before.risk.after(Sight { ..brown, coat: Coat.with_white(white) }),
      white_counts: before.white_counts + [white],
    }
  })
}

fn safest_of(plans: [Plan]) -> Plan {
  plans.min_by(plan => plan.risk) else panic("a hare can always stay as she is")
}
