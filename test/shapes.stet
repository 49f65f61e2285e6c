// Checks that times add at most three bytes a segment for any shape of trip that averages at least
// five segments, and turns no more often than the ten legs in memory.stet do.

import random
import ./days { Shape }

const min_size = 5
const max_turn_share = 3.0 / 8.0

fn main() {
  var rng = random.new(3)
  for shape in edge_shapes() + List.filled_by(6, _ => random_shape(edit rng)) {
    shape.day(edit rng).check(3.0, 3.0)
  }
}

// The shortest trips that turn the most, from crowded roads to nearly empty ones.
fn edge_shapes() -> List<Shape> {
  [10, 100, 400].flat_map(width => {
    [false, true].map(is_rush => Shape {
      width,
      size: min_size,
      turn_share: max_turn_share,
      is_rush,
    })
  })
}

fn random_shape(edit rng: random.Rng) -> Shape {
  size = min_size + rng.below(1 << rng.below(6))
  Shape {
    width: 2 * size + rng.below(1 << rng.between(3, 9)),
    size,
    turn_share: if rng.chance(0.5) { max_turn_share } else { max_turn_share * rng.float() },
    is_rush: rng.chance(0.5),
  }
}
