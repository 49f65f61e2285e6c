// Sorts the suffixes of a text in linear time, by induced sorting (SA-IS, by Nong, Zhang and Chan).
// Trips share long parts, and a sort that compared them would read each part many times.
//
// A suffix is *rising* if it's less than the one after it, and otherwise *falling*. A *valley* is a
// rising suffix that follows a falling one. The order of the valleys gives the order of the rest.
// The suffixes that start with one symbol form a *bucket*, in which the falling ones come first.

pub const max_text_size = 0xffff_ffff

// How many items ahead a loop asks for the memory that it will read at random.
const lookahead = 32

// Returns where each suffix starts, least first. Every symbol has to be less than `alphabet_size`.
// allow(may-not-terminate): Each level at least halves the text, so there are at most 32.
pub fn sort_suffixes(text: [u32], alphabet_size: Size) -> List<u32> {
  require text.size <= max_text_size

  if text.is_empty() { return [] }
  bounds = bucket_bounds(text, alphabet_size)
  valleys = find_valleys(text)
  var order = List.filled(text.size, u32(0))

  // Inducing from unsorted valleys sorts them by their *span*, which runs to the next valley.
  var sorted_valleys = List<u32>()
  sorted_valleys.reserve_exact(valleys.size)
  induce(text, bounds, valleys, edit order, valley => sorted_valleys.push(valley))
  sorted_valleys.reverse()

  // Ties are settled by sorting a text of the spans' ranks, which is at most half as long.
  (ranks, rank_count) = rank_spans(text, valleys, sorted_valleys, edit order)
  if rank_count < valleys.size {
    for at, number in sort_suffixes(ranks, rank_count) { sorted_valleys[at] = valleys[number] }
  }

  order.fill(0)
  induce(text, bounds, sorted_valleys, edit order, _ => {})
  order
}

// The bucket of a symbol runs from `result[symbol]` up to `result[symbol + 1]`.
fn bucket_bounds(text: [u32], alphabet_size: Size) -> List<u32> {
  var bounds = List.filled(alphabet_size + 1, u32(0))
  for symbol in text { bounds[Int(symbol) + 1] += 1 }
  for at in 1..bounds.size { bounds[at] += bounds[at - 1] }
  bounds
}

fn find_valleys(text: [u32]) -> List<u32> {
  var valleys = List<u32>(), is_rising = false
  for at in reverse 1..text.size {
    if is_rising and text[at - 1] > text[at] { valleys.push(u32(at)) }
    is_rising = text[at - 1] < text[at] or (text[at - 1] == text[at] and is_rising)
  }

  valleys.reverse()
  valleys
}

// Fills `order`, which has to start as zeros, and reports the valleys in it from greatest to least.
// Zero can stand for an empty slot because no suffix comes before the one at 0.
fn induce(text: [u32], bounds: [u32], valleys: [u32], edit order: [u32], on_valley: fn(u32)) {
  var ends = copy bounds[1..]
  for at, valley in reverse valleys {
    if at >= lookahead { text.prefetch(valleys[at - lookahead]) }
    put_at_end(edit order, edit ends[text[valley]], valley)
  }

  induce_falling(text, bounds, edit order)
  induce_rising(text, bounds, edit order, on_valley)
}

fn induce_falling(text: [u32], bounds: [u32], edit order: [u32]) {
  var starts = copy bounds
  last = u32(text.size - 1)
  put_at_start(edit order, edit starts[text[last]], last)
  for at in 0..order.size {
    if at + lookahead < order.size { text.prefetch(order[at + lookahead]) }
    suffix = order[at]
    if suffix > 0 and text[suffix - 1] >= text[suffix] {
      put_at_start(edit order, edit starts[text[suffix - 1]], suffix - 1)
    }
  }
}

fn induce_rising(text: [u32], bounds: [u32], edit order: [u32], on_valley: fn(u32)) {
  var ends = copy bounds[1..]
  for at in reverse 0..order.size {
    if at >= lookahead { text.prefetch(order[at - lookahead]) }
    suffix = order[at]
    if suffix == 0 { continue }
    symbol = text[suffix]
    before = text[suffix - 1]

    // The slots that this loop has filled are exactly those of rising suffixes.
    if before < symbol or (before == symbol and at >= ends[symbol]) {
      put_at_end(edit order, edit ends[before], suffix - 1)
    } else if at >= ends[symbol] {
      on_valley(suffix)
    }
  }
}

fn put_at_start(edit order: [u32], edit start: u32, suffix: u32) {
  order[start] = suffix
  start += 1
}

fn put_at_end(edit order: [u32], edit end: u32, suffix: u32) {
  end -= 1
  order[end] = suffix
}

// Returns the rank of each valley's span, in the text's order, and how many ranks there are.
fn rank_spans(
  text: [u32],
  valleys: [u32],
  sorted_valleys: [u32],
  edit scratch: [u32],
) -> (List<u32>, Size) {
  // Valleys are never adjacent, so each has a slot at half its position. It holds the last position
  // of the span at first, and then its rank.
  for at, valley in valleys {
    scratch[valley / 2] = valleys.get(at + 1) else u32(text.size - 1)
  }

  var rank_count: u32 = 0, previous = text[..0]
  for at, valley in sorted_valleys {
    if sorted_valleys.get(at + lookahead) is some(later) {
      text.prefetch(later)
      scratch.prefetch(later / 2)
    }

    // The last span may tie with another. Its suffix is then the lesser, as is that of its rank.
    span = text[valley..Int(scratch[valley / 2]) + 1]
    if span != previous { rank_count += 1 }
    scratch[valley / 2] = rank_count - 1
    previous = span
  }

  (valleys.map(valley => scratch[valley / 2]), rank_count)
}
