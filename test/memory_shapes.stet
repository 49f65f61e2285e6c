// Checks that times add at most three bytes a segment for shapes of trip that are drawn from all
// those that the promise covers.

import random
import ./support/memory { Shape, max_turn_share, min_size }

fn main() {
  var rng = random.new(3)
  for shape in List.filled_by(6, _ => random_shape(edit rng)) {
    shape.day(edit rng).check(3.0, 3.0)
  }
}

fn random_shape(edit rng: random.Rng) -> Shape {
  size = min_size + rng.below(1 << rng.below(6))
  Shape {
    width: 2 * size + rng.below(1 << rng.between(3, 9)),
    size,
    turn_share: if rng.chance(0.5) { max_turn_share } else { max_turn_share * rng.float() },
    is_rush: rng.chance(0.5),
  }
}
