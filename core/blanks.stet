// Which of the stored seconds were left blank. It takes a bit for each, and says whether a range
// has a blank without reading it all.

const word_size = 64

pub type Blanks {
  words: List<u64>,
  // For each word, how many blanks the words before it have.
  earlier: List<u32>,
}

// Marks some positions among `size` seconds. The memory that it takes only depends on `size`, so
// not on the order in which trips were added.
pub fn Blanks.new(positions: [u32], size: Size) -> Blanks {
  var words = List.filled(size / word_size + 1, u64(0))
  for at in positions { words[at / word_size] |= u64(1) << (at % word_size) }

  var earlier = List.filled(words.size, u32(0))
  for at in 1..words.size {
    earlier[at] = earlier[at - 1] + u32(words[at - 1].count_ones())
  }

  Blanks { words, earlier }
}

pub fn Blanks.size_in_bytes(self) -> Int { 8 * @words.size + 4 * @earlier.size }

// Whether there's no blank from position `start` up to `end`.
pub inline fn Blanks.is_clear(self, start: Size, end: Size) -> Bool {
  @before(start) == @before(end)
}

inline fn Blanks.before(self, end: Size) -> Int {
  passed = @words[end / word_size] & ((u64(1) << (end % word_size)) - 1)
  @earlier[end / word_size] + passed.count_ones()
}
