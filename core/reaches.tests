import random

// Puts other bytes on both sides of the table, whose first stretch is number 70.
fn written(reaches: [u8], street_size: Int) -> (Table, List<u8>) {
  var bytes = List.filled(5, u8(0xff))
  table = write(edit bytes, reaches, 70, u16(street_size))
  bytes.grow_by(padding, 0xff)
  (table, bytes)
}

fn reaching(reaches: [u8], position: Int) -> u32 { u32(reaches.count(reach => reach >= position)) }

test "a table agrees with counting the reaches one by one" (seed: u32) {
  var rng = random.new(seed)
  street_size = rng.between(2, 256)
  size = rng.between(1, if rng.chance(0.5) { 100 } else { 4 * spacing })
  reaches = List.filled_by(size, _ => u8(rng.below(street_size)))
  (table, bytes) = written(reaches, street_size)
  for _ in 0..5 {
    end = rng.between(0, size)
    start = if rng.chance(0.3) { -70 } else { rng.between(0, end) }
    own = reaches[max(0, start)..end]
    position = rng.below(street_size - 1)
    cars = Cars {
      start: u32(70 + start),
      end: u32(70 + end),
      count: reaching(own, position),
      position: u8(position),
    }

    steps = rng.between(1, street_size - 1 - position)
    min_count = rng.between(0, cars.count)

    (driven, left) = table.drive(bytes, cars, u8(steps), min_count)
    expect driven <= steps and left == reaching(own, position + driven) and left >= min_count
    expect driven == steps or reaching(own, position + driven + 1) < min_count
  }
}

test "every range that ends near a checkpoint, or halfway to one, is right" {
  size = each(1, 2, 256) * window_size + each(-1, 0, 1)
  (table, bytes) = written(List.filled_by(size, at => u8(at != 3)), 2)
  limits = List.filled_by(15, at => max(0, size + 1 - at / 3 * window_size - at % 3).clamp(0, size))
  for end in limits {
    for start in limits.filter(start => start <= end) + [0] {
      cars = Cars {
        start: u32(70 + start),
        end: u32(70 + end),
        count: u32(end - start),
        position: 0,
      }

      expect table.drive(bytes, cars, 1, 0).1 == end - start - Int(start <= 3 < end)
    }
  }
}

// The claims on `drive_is_exact` would also hold if it always panicked.
test "the round trip that's proved does return" {
  cars = Cars { start: 0, end: 9, count: 4, position: 0 }
  after = List.filled(padding, u8(7))
  expect drive_is_exact([0, 2, 1, 2], 5, 3, [9], after, cars, 2, 2) == (2, 2)
  expect drive_is_exact([0, 2, 1, 2], 5, 3, [9], after, cars, 2, 3) == (1, 3)
}
