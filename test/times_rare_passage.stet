// Checks that one timed passage is found quickly among millions of other cars.

import parallel
import tripindex { Builder, Road }
import ./support/check { check }

fn main() {
  for has_blanks in [false, true] { rare_passage(has_blanks) }
}

// One car drives further along a street than millions of others. Reading all of those for each of
// these questions would take many minutes.
fn rare_passage(has_blanks: Bool) {
  var builder = Builder(List.filled_by(3, at => Road { from: at, to: at + 1 }))
  for at in 0..4_000_000 {
    if has_blanks and at % 15 == 0 {
      builder.add_partly_timed([0, 1], [1, none])
    } else {
      builder.add_timed([0, 1], [1, 2])
    }
  }

  builder.add_timed([0, 1, 2], [3, 4, 5])
  index = builder.finish()
  totals = parallel.filled_by(300_000, _ => index.estimate([0, 1, 2], 1, 50).total)
  check(totals.all(total => total == 12), "a rare passage")
}
