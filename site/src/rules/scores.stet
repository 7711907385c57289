// The best autumn that's been lived through on each hillside.
import json { Json }
import ./autumn { Autumn, dives_in }
import ./season { Seed }

pub data Score { seed: Seed, escapes: Int, unseen: Int }
pub Score is Json

pub data Scores { best: List<Score> = [] }
pub Scores is Json

// Only a hare who lived gets a score.
pub fn score_for(autumn: Autumn) -> Score? {
  claim (result is none) == (dives_in(autumn.passes) == 4)
  claim if result is some(score) {
    score.seed == autumn.season.seed
      and score.escapes == dives_in(autumn.passes)
      and score.unseen == autumn.passes.count(pass => pass.sight.glare() < 4)
  }

  if autumn.is_caught() { return none }
  Score { seed: autumn.season.seed, escapes: autumn.escapes(), unseen: autumn.count_of(:unseen) }
}

// Fewer escapes come first, and then more hawks that never saw her.
fn Score.beats(self, other: Score) -> Bool {
  @escapes < other.escapes or (@escapes == other.escapes and @unseen > other.unseen)
}

pub fn Scores.best_on(self, seed: Seed) -> Score? { @best.first_where(score => score.seed == seed) }

pub fn Scores.add(edit self, score: Score) {
  spec is_better = match (old self).best_on(score.seed) {
    some(best) => (score.escapes, -score.unseen) < (best.escapes, -best.unseen)
    none => true
  }

  claim if is_better { @best_on(score.seed) == score } else { identical(self, old self) }

  // No other hillside's best is lost.
  claim every seed: Seed {
    if seed != score.seed { @best_on(seed) == (old self).best_on(seed) }
  }

  if @best_on(score.seed) is some(best) and not score.beats(best) { return }
  @best.retain(other => other.seed != score.seed)
  @best.push(score)
}

test "only a better score replaces a hillside's best, and other hillsides keep theirs" {
  var scores = Scores {}
  for (seed, escapes, unseen) in [
    (1, 2, 12), (2, 3, 5), (1, 1, 8), (1, 1, 9), (1, 2, 14), (1, 1, 7),
  ] {
    scores.add(Score { seed, escapes, unseen })
  }

  expect scores.best_on(1) == Score { seed: 1, escapes: 1, unseen: 9 }
  expect scores.best_on(2) == Score { seed: 2, escapes: 3, unseen: 5 } and scores.best.size == 2
}
