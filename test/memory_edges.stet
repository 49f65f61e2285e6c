// Checks that times add at most three bytes a segment for the shortest trips that turn the most,
// from crowded roads to nearly empty ones.

import random
import ./support/memory { Shape, max_turn_share, min_size }

fn main() {
  var rng = random.new(3)
  for width in [10, 100, 400] {
    for is_rush in [false, true] {
      shape = Shape { width, size: min_size, turn_share: max_turn_share, is_rush }
      shape.day(edit rng).check(3.0, 3.0)
    }
  }
}
