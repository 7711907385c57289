import ./autumn { Autumn, played }
import ./season { Seed }

fn risk_of(autumn: Autumn) -> Risk {
  var risk = Risk {}
  for pass in autumn.passes { risk = risk.after(pass.sight) }
  risk
}

// Plays so as to have these many patches white for each hawk in turn.
fn following(seed: Int, white_counts: [Int]) -> Autumn {
  played(seed, autumn => autumn.coat.white_count() < (white_counts.get(autumn.passes.size) else 0))
}

test "the plan can really be played, turns out as it says, and has no dive" {
  seed = each(1..=6)
  plan = safest_plan(Season(seed))
  autumn = following(seed, plan.white_counts)
  expect autumn.passes.map(pass => pass.sight.coat.white_count()) == plan.white_counts
  expect risk_of(autumn) == plan.risk
  expect autumn.count_of(:dive) == 0 and autumn.passes.size == 16
}

test "the play that the proof relies on comes to an end" {
  autumn = play_safely(each(1, 999_999))
  expect autumn.passes.size == 16 and autumn.escapes() == 0
}

test "in every season, the safest molt stays half changed for several hawks" (seed: Seed) {
  plan = safest_plan(Season(seed))
  expect plan.risk.dives == 0 and plan.white_counts.count(white => 10 <= white <= 30) >= 3
}

test "changing the plan for one hawk never makes it safer" {
  plan = safest_plan(Season(2))
  var changed = plan.white_counts.map(count => Int(count))
  changed[each(0..16)] += each(-3, -1, 1, 3)
  expect risk_of(following(2, changed)) >= plan.risk
}
