// Sorts a scan's entries into a packed tree.
//
// A sample of the keys divides them into buckets that fit in a core's cache. Entries go to their
// buckets as they're scanned, and each bucket is then sorted and made into leaves by itself. Both
// steps use any cores that are idle, and the leaves reuse the memory that the buckets give up.

import ./bucket { Bin, Bucket }
import ./packed_tree { Level, PackedTree, default_width }
import ./strip { longest_lead }
import ./tree { Width }
import ./words { word_at, word_in }

const bucket_size = 12_000
const most_buckets = 1024
const samples_per_bucket = 6
const block_size = 256

// A stretch of the scan is divided among this many lanes at most, with at least `shortest_lane`
// slots in each.
const most_lanes = 4
const shortest_lane = 4096

// How many keys to sample from a table with this many slots.
pub fn sample_size(slot_count: Size) -> Size {
  (min(slot_count / bucket_size, most_buckets - 1)) * samples_per_bucket
}

pub type Sorter { splitters: Splitters, lanes: List<Lane>, buckets: List<Bucket> }

// Bucket i has the keys from keys[i - 1] up to keys[i], so equal keys are never apart.
pub type Splitters {
  keys: List<List<u8>>,

  // What every splitter starts with, and the next word of each. `heads` is padded with the greatest
  // word, to a power of two.
  lead_size: Size,
  lead_words: List<u64>,
  heads: List<u64>,

  // How many bytes all of each bucket's keys share. Its entries are stored without them.
  lead_sizes: List<u16>,
}

// Collects part of a stretch, with a bin for each bucket. Its lists are used again for each
// stretch.
pub type Lane { bins: List<Bin>, block: Block = Block {} }

// Keys wait here and are given buckets together, so that their searches overlap. Key i runs from
// bounds[i] up to bounds[i + 1].
type Block {
  size: Size = 0,
  bytes: List<u8> = [],
  bounds: [Size; block_size + 1] = [0; block_size + 1],
  slots: [u32; block_size] = [0; block_size],
}

// A poor sample only makes the sort slower.
pub fn Sorter.new(take sample: List<List<u8>>) -> Sorter {
  splitters = Splitters.of(sample)
  Sorter { lanes: [], buckets: List.filled(splitters.lead_sizes.size, Bucket.new()), splitters }
}

// Adds the slots from `start` up to `end`, which must come after any that were added before. `scan`
// is called on parts of that range, and has to add each part's entries to its lane, in order.
pub inline fn Sorter.add_stretch(
  edit self,
  start: Size,
  end: Size,
  scan: pure fn(Int, Int, Splitters, edit Lane),
) {
  count = ((end - start) / shortest_lane).clamp(1, most_lanes)
  while @lanes.size < count {
    @lanes.push(Lane { bins: List.filled(@buckets.size, Bin.new()) })
  }

  @lanes[..count].parallel_each((n, edit lane) => {
    for edit bin in lane.bins { bin.clear() }
    scan(
      start + n * (end - start) / count,
      start + (n + 1) * (end - start) / count,
      @splitters,
      edit lane,
    )
    lane.empty_block(@splitters)
  })

  @gather(count)
}

// `put_key` has to store the entry's packed key at the position that it's given, and return its
// end.
pub inline fn Lane.add(
  edit self,
  splitters: Splitters,
  slot: u32,
  put_key: fn(edit List<u8>, Size) -> Size,
) {
  at = @block.size
  @block.bounds[at + 1] = put_key(edit @block.bytes, @block.bounds[at])
  @block.slots[at] = slot
  @block.size = at + 1
  if at + 1 == block_size { @empty_block(splitters) }
}

fn Lane.empty_block(edit self, splitters: Splitters) {
  buckets = splitters.buckets_of(@block)
  for at in 0..@block.size {
    start = @block.bounds[at] + splitters.lead_sizes[buckets[at]]
    @bins[buckets[at]].add(@block.bytes, start, @block.bounds[at + 1], @block.slots[at])
  }

  @block.size = 0
}

// Also returns how many entries have the key of an earlier one.
pub fn Sorter.into_tree(take self, width: Width = default_width) -> (PackedTree, Size) {
  Sorter { splitters, buckets, .. } = take self
  var parts = List<Part>()
  for bucket in take buckets { parts.push(Part { bucket, level: Level.new(width) }) }
  parts.parallel_each((n, edit part) => {
    lead = if n == splitters.keys.size { [] } else { splitters.keys[n][..splitters.lead_sizes[n]] }
    (part.level, part.repeats) = replace(edit part.bucket, Bucket.new()).into_level(lead, width)
  })

  var level = Level.new(width), repeats = 0
  for part in take parts {
    repeats += part.repeats
    level.append(take part.level)
  }

  (level.into_tree(), repeats)
}

fn Sorter.gather(edit self, lane_count: Int) {
  lanes = @lanes[..lane_count]
  @buckets.parallel_chunks(64, (first, edit buckets) => {
    for n, edit bucket in buckets { bucket.add(lanes.map(lane => lane.bins[first + n])) }
  })
}

fn Splitters.of(take sample: List<List<u8>>) -> Splitters {
  var keys = List<List<u8>>()
  for at, key in take sample.sorted() {
    if at % samples_per_bucket == samples_per_bucket / 2 { keys.push(key) }
  }

  keys.dedup()
  lead = if keys.is_empty() { List<u8>() } else { copy keys[0].common_prefix(keys[keys.size - 1]) }
  var heads = keys.map(key => word_at(key, lead.size))
  heads.grow_to(1 << keys.size.bit_width(), u64.max_value())
  lead_sizes = List.filled_by(keys.size + 1, n => {
    if n == 0 or n == keys.size { return u16(0) }
    u16(min(keys[n - 1].common_prefix(keys[n]).size, longest_lead))
  })

  lead_words = List.filled_by(lead.size.ceil_div(8), n => word_at(lead, 8 * n))
  Splitters { keys, lead_size: lead.size, lead_words, heads, lead_sizes }
}

// Returns how many splitters are at most each key.
fn Splitters.buckets_of(self, block: Block) -> [u16; block_size] {
  var heads = [u64(0); block_size], buckets = [u16(0); block_size]
  for at in 0..block.size {
    heads[at] = @head_of(block.bytes, block.bounds[at], block.bounds[at + 1])
  }

  for at in 0..block.size by 4 {
    var a = 0, b = 0, c = 0, d = 0, step = @heads.size / 2
    while step > 0 {
      later = @heads[step - 1..]
      a += step & -Int(later[a] < heads[at])
      b += step & -Int(later[b] < heads[at + 1])
      c += step & -Int(later[c] < heads[at + 2])
      d += step & -Int(later[d] < heads[at + 3])
      step /= 2
    }

    (buckets[at], buckets[at + 1], buckets[at + 2], buckets[at + 3]) =
      (u16(a), u16(b), u16(c), u16(d))
  }

  for at in 0..block.size {
    if @heads[buckets[at]] == heads[at] {
      key = block.bytes[block.bounds[at]..block.bounds[at + 1]]
      buckets[at] += u16(@keys[buckets[at]..].partition_point(splitter => not key.less(splitter)))
    }
  }

  buckets
}

// Returns the word after the lead. A key that doesn't start with the lead gets the least word or
// the greatest, so a greater key never has a lesser head.
inline fn Splitters.head_of(self, bytes: [u8], start: Size, end: Size) -> u64 {
  for n, expected in @lead_words {
    word = word_in(bytes, start + 8 * n, min(end, start + @lead_size))
    if word != expected {
      return if word < expected { 0 } else { u64.max_value() }
    }
  }

  word_in(bytes, start + @lead_size, end)
}

// A bucket, before and after it's sorted.
type Part { bucket: Bucket, level: Level, repeats: Size = 0 }
