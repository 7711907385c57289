// Deals the season of every seed, to show that the drawing always ends, and that nothing panics.
// It's too slow for the gate. After a change to how seasons are made, run:
//
//     stet build slow/every_seed.stet && tmp/every_seed
import parallel
import /site/src/rules/season { Season, highest_seed }

const batch = 10_000

fn main() {
  for first in 1..=highest_seed by batch {
    count = min(batch, highest_seed + 1 - first)
    dealt = parallel.filled_by(count, i => Season(first + i).seed)
    Log.line("Dealt every season up to {dealt[count - 1]}.")
  }
}
