import random

test "a table agrees with counting the reaches one by one" (seed: u32) {
  var rng = random.new(seed)
  street_size = rng.between(1, 256)
  count = rng.between(1, if rng.chance(0.5) { 100 } else { 4 * spacing })
  reaches = List.filled_by(count, _ => u8(rng.below(street_size)))

  var bytes = List.filled(5, u8(0xff))
  table = write(edit bytes, reaches, 70, u32(street_size))
  bytes.grow_by(padding, 0xff)
  for _ in 0..10 {
    end = rng.between(0, count)
    start = rng.between(0, end)
    position = u8(rng.below(street_size))
    expect table.counter(bytes, u32(70 + start), u32(70 + end)).reaching(position)
      == reaches[start..end].count(reach => reach >= position)
    expect table.counter(bytes, 0, u32(70 + end)).reaching(position)
      == reaches[..end].count(reach => reach >= position)
  }
}

test "every range that ends near a checkpoint, or halfway to one, is right" {
  count = each(2 * spacing - 1, 2 * spacing, 2 * spacing + 1)
  var bytes = List<u8>()
  table = write(edit bytes, List.filled_by(count, at => u8(at % 2)), 0, 2)
  bytes.grow_by(padding, 0xff)

  limits = List.filled_by(15, at => (at / 3 * spacing / 2 + at % 3 - 1).clamp(0, count))
  for at, end in limits {
    for start in limits[..at + 1] {
      expect table.counter(bytes, u32(start), u32(end)).reaching(1) == end / 2 - start / 2
    }
  }
}
