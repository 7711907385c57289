// Which hillside is open, and the best that's been done on it. The seed is in the page's address,
// so a link to the page gives someone else the same autumn.
import router
import storage
import ./rules/autumn { Autumn }
import ./rules/scores { Scores, score_for }
import ./rules/season { Seed, highest_seed }

live asked_for: Seed? = read_seed(router.query("hill") else "1")
pub live seed: Seed = @asked_for else 1
pub live is_link_broken = @asked_for is none

fn read_seed(text: Str) -> Seed? { Seed.of(try text.to_int()) }

pub fn go_to_another() {
  // Stepping on by less than a full circle can't land on the same hillside.
  next = (@seed + Random.below(highest_seed - 1)) % highest_seed + 1
  router.push("?hill={next}")
}

live scores = storage.slot("scores", Scores {})
pub live best = @scores.value.best_on(@seed)

pub fn record(autumn: Autumn) {
  score = score_for(autumn) else return
  @scores.change(it => it.add(score))
}
