// Checks the memory that times take for trips that are too short or turn too often for the promise
// of three bytes, so that only the formula in README.md holds.

import random
import ./support/memory { Shape }

fn main() {
  var rng = random.new(4)
  for (size, turn_share, is_rush) in [
    (1, 0.0, false),
    (5, 0.45, true),
    (8, 1.0, true),
    (8, 1.0, false),
  ] {
    day = Shape { width: 300, size, turn_share, is_rush }.day(edit rng)
    day.check(F64.infinity(), F64.infinity())
  }
}
