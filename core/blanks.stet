// Which of the stored seconds were left blank. It takes a bit for each, and says whether a range
// has a blank without reading it all.

const word_size = 64

pub type Blanks {
  words: List<u64>,
  // For each word, how many blanks the words before it have.
  earlier: List<u32>,
  // The positions that were marked.
  pub readonly all: ProofOnly<List<u32>>,
}
  claim @earlier.size == @words.size and has_running_counts(@words, @earlier, @words.size)
  claim marks(@words, @all)

spec fn is_set(word: u64, bit: Int) -> Bool { 0 <= bit < word_size and ((word >> bit) & 1) == 1 }

spec fn marks(words: [u64], positions: [u32]) -> Bool {
  every number in 0..words.size {
    every bit in 0..word_size {
      is_set(words[number], bit) == any at in positions { at == number * word_size + bit }
    }
  }
}

spec fn has_running_counts(words: [u64], earlier: [u32], end: Int) -> Bool {
  end <= min(words.size, earlier.size)
    and every at in 1..end { earlier[at] == earlier[at - 1] + words[at - 1].count_ones() }
}

// Marks some positions among `size` seconds. The memory that it takes only depends on `size`, so
// not on the order in which trips were added.
pub fn Blanks.new(positions: [u32], size: Size) -> Blanks {
  claim result.all == positions

  var words = List.filled(size / word_size + 1, u64(0))
  for at in positions {
    words[at / word_size] = with_bit(words[at / word_size], at % word_size)
  }

  var earlier = List.filled(words.size, u32(0))
  for at in 1..words.size {
    invariant has_running_counts(words, earlier, at)

    earlier[at] = earlier[at - 1] + u32(words[at - 1].count_ones())
  }

  Blanks { words, earlier, all: proof_only(positions.list()) }
}

inline fn with_bit(word: u64, bit: Int) -> u64 {
  require 0 <= bit < word_size
  claim every other in 0..64 {
    is_set(result, other) == (is_set(word, other) or other == bit)
  }

  word | (u64(1) << bit)
}

pub fn Blanks.size_in_bytes(self) -> Int { 8 * @words.size + 4 * @earlier.size }

// Whether there's no blank from position `start` up to `end`.
pub inline fn Blanks.is_clear(self, start: Size, end: Size) -> Bool {
  require start <= end < word_size * @words.size
  claim result == every at in @all { not (start <= at < end) }

  proof @rises_at_blanks(start, end)
  @before(start) == @before(end)
}

inline fn Blanks.before(self, end: Size) -> Int {
  @earlier[end / word_size] + ones_below(@words[end / word_size], end % word_size)
}

inline fn ones_below(word: u64, bit: Int) -> Int { (word & ((u64(1) << bit) - 1)).count_ones() }

proof fn Blanks.rises_at_blanks(self, start: Size, end: Size) {
  require start <= end < word_size * @words.size
  decreases end - start
  claim @before(start) <= @before(end)
  claim (@before(start) == @before(end)) == every at in @all { not (start <= at < end) }

  if start == end { return }
  @rises_at_blanks(start, end - 1)
  one_more_bit(@words[(end - 1) / word_size], (end - 1) % word_size)
}

proof fn one_more_bit(word: u64, bit: Int) {
  require 0 <= bit < word_size
  claim ones_below(word, 0) == 0
  claim ones_below(word, bit) + Int(is_set(word, bit))
    == if bit == word_size - 1 { word.count_ones() } else { ones_below(word, bit + 1) }
}
