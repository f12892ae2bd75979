// Divides packed keys among buckets, by a sample of them.

import ./strip { longest_lead }
import ./words { word_at, word_in }

// A bucket of this many entries can be sorted in a core's own cache.
const bucket_size = 12_000
const most_buckets = 1024
const samples_per_bucket = 6
const cells_per_bucket = 8

// How many keys to sample from a table with this many slots.
pub fn sample_size(slot_count: Size) -> Size {
  min(slot_count / bucket_size, most_buckets - 1) * samples_per_bucket
}

pub const block_size = 256

// Keys are given their buckets a block at a time, so that their searches overlap. Key i runs from
// bounds[i] up to bounds[i + 1].
pub data Block {
  size: Size = 0,
  bytes: List<u8> = [],
  bounds: [Size; block_size + 1] = [0; block_size + 1],
  slots: [u32; block_size] = [0; block_size],
}

// Bucket i has the keys from keys[i - 1] up to keys[i], so equal keys are never apart.
pub type Splitters {
  keys: List<List<u8>>,

  // How many bytes all of each bucket's keys share.
  pub readonly lead_sizes: List<u16>,

  // What every splitter starts with. A key's *head* is its next word.
  common_size: Size,
  common_words: List<u64>,
  heads: Heads,
}

// The splitters' heads, and a table that says where among them to start a search.
type Heads {
  // These are followed by `window` copies of the greatest word.
  words: List<u64>,

  // The range of the words is cut into equal cells. This is how many words come before each cell.
  starts: List<u16>,
  shift: Int where 0 <= it < 64,

  // A power of two that's more than any cell has.
  window: Size,
}

pub fn Splitters.of(take sample: List<List<u8>>) -> Splitters {
  var keys = List<List<u8>>()
  for at, key in take sample.sorted() {
    if at % samples_per_bucket == samples_per_bucket / 2 { keys.push(key) }
  }

  keys.dedup()
  common = if keys.is_empty() {
    List<u8>()
  } else {
    copy keys[0].common_prefix(keys[keys.size - 1])
  }

  Splitters {
    lead_sizes: List.filled_by(keys.size + 1, n => {
      if n == 0 or n == keys.size { return u16(0) }
      u16(min(keys[n - 1].common_prefix(keys[n]).size, longest_lead))
    }),
    common_size: common.size,
    common_words: List.filled_by(common.size.ceil_div(8), n => word_at(common, 8 * n)),
    heads: Heads.of(keys.map(key => word_at(key, common.size))),
    keys,
  }
}

// Returns what all of a bucket's keys start with.
pub fn Splitters.lead_of(self, bucket: Int) -> [u8] {
  if bucket == @keys.size { [] } else { @keys[bucket][..@lead_sizes[bucket]] }
}

// Returns how many splitters are at most each key.
pub fn Splitters.buckets_of(self, block: Block) -> [u16; block_size] {
  require block.size <= block_size

  var heads = [u64(0); block_size], buckets = [u16(0); block_size]
  for at in 0..block.size {
    heads[at] = @head_of(block.bytes, block.bounds[at], block.bounds[at + 1])
    buckets[at] = @heads.starts[@heads.cell_of(heads[at])]
  }

  words = @heads.words[..]
  var step = @heads.window / 2
  while step > 0 {
    later = words[step - 1..]
    for at in 0..block.size {
      below = Int(buckets[at])
      buckets[at] = u16(below + (step & -Int(later[below] < heads[at])))
    }

    step /= 2
  }

  for at in 0..block.size {
    if words[buckets[at]] == heads[at] {
      key = block.bytes[block.bounds[at]..block.bounds[at + 1]]
      buckets[at] += u16(@keys[buckets[at]..].partition_point(splitter => not key.less(splitter)))
    }
  }

  buckets
}

// A key that doesn't start as the splitters do gets the least word or the greatest, so a greater
// key never has a lesser head.
inline fn Splitters.head_of(self, bytes: [u8], start: Size, end: Size) -> u64 {
  for n, expected in @common_words {
    word = word_in(bytes, start + 8 * n, min(end, start + @common_size))
    if word != expected {
      return if word < expected { 0 } else { u64.max_value() }
    }
  }

  word_in(bytes, start + @common_size, end)
}

fn Heads.of(take words: List<u64>) -> Heads {
  count = words.size
  span = (words.last() else 0) - (words.first() else 0)
  cell_bits = max((count * cells_per_bucket).bit_width(), 1)
  shift = max(Int(span.bit_width()) - cell_bits, 0)
  var heads = Heads { words, starts: List.filled(1 << cell_bits, 0), shift, window: 1 }
  var counts = List.filled(heads.starts.size, 0)
  for word in heads.words { counts[heads.cell_of(word)] += 1 }
  for cell in 1..counts.size {
    heads.starts[cell] = heads.starts[cell - 1] + u16(counts[cell - 1])
  }

  heads.window = 1 << (counts.max() else 0).bit_width()
  heads.words.grow_to(count + heads.window, u64.max_value())
  heads
}

// The first and last cells also have the words that are outside the range.
inline fn Heads.cell_of(self, word: u64) -> Int {
  Int(min((max(word, @words[0]) - @words[0]) >> @shift, u64(@starts.size - 1)))
}
