// What a table's bytes say, and the steps that show it to be what was written.

part of reaches

// How many of the reaches from byte `start` up to `end` are at least `position`.
spec fn reaching_in(bytes: [u8], start: Int, end: Int, position: Int) -> Int {
  if 0 <= start <= end <= bytes.size {
    bytes[start..end].count(reach => reach >= position)
  } else {
    0
  }
}

spec fn Table.note_at(self, number: Int, position: Int) -> Int {
  @at + @stretch_count + (number * @street_size + position) * if @is_wide { 4 } else { 2 }
}

// What a checkpoint says of a position.
spec fn Table.noted(self, bytes: [u8], number: Int, position: Int) -> Int {
  at = @note_at(number, position)
  if at < 0 or @note_at(number, position + 1) > bytes.size { return 0 }
  if @is_wide { Int(bytes.load_le32(at)) } else { Int(bytes.load_le16(at)) }
}

spec fn Table.has_checkpoints(self, bytes: [u8], reaches: [u8], count: Int) -> Bool {
  @note_at(count, 0) <= bytes.size and every number in 0..count {
    every position in 0..@street_size {
      @noted(bytes, number, position)
        == reaching_in(reaches, 0, min((number + 1) * spacing, reaches.size), position)
    }
  }
}

// How many of the first `count` stretches reach a position, going by the nearest checkpoint.
spec fn Table.before(self, bytes: [u8], count: Int, position: Int) -> Int {
  nearest = (count + window_size) / spacing
  counted = min(nearest * spacing, @stretch_count)
  (if nearest > 0 { @noted(bytes, nearest - 1, position) } else { 0 })
    + reaching_in(bytes, @at + counted, @at + count, position)
    - reaching_in(bytes, @at + count, @at + counted, position)
}

spec fn Window.count(self, position: Int) -> Int {
  opaque

  @blocks[0].count(reach => reach >= position)
    + @blocks[1].count(reach => reach >= position)
    + @blocks[2].count(reach => reach >= position)
    + @blocks[3].count(reach => reach >= position)
}

spec fn Prefix.can_read(self, position: Int) -> Bool {
  0 <= position < 256
    and (if @mask == 0 { 0 } else if @shift == 1 { 2 * position } else { 4 * position }) + 4
      <= @checkpoint.size
}

spec fn Prefix.value(self, position: Int) -> Int {
  require @can_read(position)

  noted = if @mask == 0 {
    0
  } else if @shift == 1 {
    Int(@checkpoint.load_le16(2 * position))
  } else {
    Int(@checkpoint.load_le32(4 * position))
  }

  noted + @sign * @between.count(position)
}

proof fn reaching_one_less(reaches: [u8], position: Int) {
  claim reaches.count(reach => reach >= position)
    == reaches.count(reach => reach >= position + 1) + reaches.count(reach => reach == position)
}

proof fn before_is_exact(table: Table, bytes: [u8], reaches: [u8], count: Int, position: Int) {
  require table.holds(bytes, reaches), 0 <= count <= reaches.size, 0 <= position < table.street_size
  claim table.before(bytes, count, position) == reaching_in(reaches, 0, count, position)

  counted = min((count + window_size) / spacing * spacing, reaches.size)
  (low, high) = (min(count, counted), max(count, counted))
  prove bytes[table.at + low..table.at + high] == reaches[low..high]
  prove reaching_in(reaches, 0, high, position)
    == reaching_in(reaches, 0, low, position) + reaching_in(reaches, low, high, position)
}

// Whatever is around a table, `drive` counts exactly the reaches that `write` was given.
pub fn drive_is_exact(
  reaches: [u8],
  first: u32,
  street_size: u16,
  take before: List<u8>,
  after: [u8],
  cars: Cars,
  steps: u8,
  min_count: Int,
) -> (u8, u32) {
  require cars.start <= cars.end <= first + reaches.size,
    every reach in reaches { reach < street_size }
  require steps > 0, cars.position + steps < street_size, after.size >= padding
  spec own = reaches[max(cars.start - first, 0)..max(cars.end - first, 0)]
  claim result.1
    == if result.0 == 0 {
      cars.count
    } else {
      own.count(reach => reach >= cars.position + result.0)
    }

  claim result.0 == steps or own.count(reach => reach > cars.position + result.0) < min_count

  var bytes = take before
  table = write(edit bytes, reaches, first, street_size)
  bytes.extend(after)
  (driven, left) = table.drive(bytes, cars, steps, min_count)
  proof if driven > 0 { table_is_exact(table, bytes, reaches, cars, driven) }
  proof if driven < steps { table_is_exact(table, bytes, reaches, cars, driven + 1) }
  (driven, left)
}
