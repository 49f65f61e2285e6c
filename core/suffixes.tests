import random

fn sort_by_comparing(text: [u32]) -> List<u32> {
  List.filled_by(text.size, at => u32(at)).sorted_by(at => text[at..].list())
}

expect sort_suffixes([], 0) == []
expect sort_suffixes([1, 0, 2, 0, 2, 0], 3) == [5, 3, 1, 0, 4, 2]

test "every text of up to 8 symbols from an alphabet of 3 is sorted" {
  for size in 1..=8 {
    for number in 0..Int(3).pow(size) {
      text = List.filled_by(size, at => u32(number / Int(3).pow(at) % 3))
      expect sort_suffixes(text, 3) == sort_by_comparing(text)
    }
  }
}

test "a text that repeats itself with a few changes is sorted" (seed: u32) {
  var rng = random.new(seed)
  alphabet_size = rng.between(1, 6)
  period = rng.between(1, 20)
  var text = List<u32>()
  for at in 0..rng.below(200) {
    repeats = at >= period and rng.chance(0.95)
    text.push(if repeats { text[at - period] } else { u32(rng.below(alphabet_size)) })
  }

  expect sort_suffixes(text, alphabet_size) == sort_by_comparing(text)
}

test "a Fibonacci word, which has ties at every depth, is sorted" {
  var shorter: List<u32> = [0], word: List<u32> = [0, 1]
  while word.size < 900 { (shorter, word) = (word, word + shorter) }
  expect sort_suffixes(word, 2) == sort_by_comparing(word)
}
