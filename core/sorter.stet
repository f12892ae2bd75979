// Sorts a scan's entries into a packed tree.
//
// A sample of the keys divides them into buckets that fit in a core's cache. Entries go to their
// buckets as they're scanned, and each bucket is then sorted and made into leaves by itself. Both
// steps use any cores that are idle, and the leaves reuse the memory that the buckets give up.

import sorted/numbers
import ./packed_tree { Level, PackedTree, default_width }
import ./run { Run, entry_at, put_entry }
import ./strip { longest_prefix }
import ./tree { Width }
import ./words { word_at }

const bucket_size = 12_000
const most_buckets = 1024
const samples_per_bucket = 6

// A stretch of the scan is divided among this many lanes at most, with at least `shortest_lane`
// slots in each.
const most_lanes = 4
const shortest_lane = 4096

// How many keys to sample from a table with this many slots.
pub fn sample_size(slot_count: Size) -> Size {
  (min(slot_count / bucket_size, most_buckets - 1)) * samples_per_bucket
}

pub type Sorter { splitters: Splitters, lanes: List<Lane>, buckets: List<Bucket> }

// Bucket i has the keys from keys[i - 1] up to keys[i], so equal keys are never apart.
pub type Splitters {
  keys: List<List<u8>>,

  // What every splitter starts with, and the next word of each. `heads` is padded with the greatest
  // word, to a power of two.
  lead: List<u8>,
  heads: List<u64>,

  // How many bytes all of each bucket's keys share. Its entries are stored without them.
  lead_sizes: List<u16>,
}

// Collects part of a stretch, with a bin for each bucket. Its lists are used again for each
// stretch.
pub type Lane { bins: List<List<u8>> }

// Each piece has the entries of one stretch, so they're in order of their slots.
type Bucket { pieces: List<List<u8>> = [] }

// A poor sample only makes the sort slower.
pub fn Sorter.new(take sample: List<List<u8>>) -> Sorter {
  splitters = Splitters.of(sample)
  Sorter { lanes: [], buckets: List.filled(splitters.lead_sizes.size, Bucket {}), splitters }
}

// Adds the slots from `start` up to `end`, which must come after any that were added before. `scan`
// is called on parts of that range, and has to add each part's entries to its lane, in order.
pub inline fn Sorter.add_stretch(
  edit self,
  start: Size,
  end: Size,
  scan: pure fn(Int, Int, Splitters, edit Lane),
) {
  count = ((end - start) / shortest_lane).clamp(1, most_lanes)
  while @lanes.size < count {
    @lanes.push(Lane { bins: List.filled(@buckets.size, List<u8>()) })
  }

  @lanes[..count].parallel_each((n, edit lane) => {
    for edit bin in lane.bins { bin.clear() }
    scan(
      start + n * (end - start) / count,
      start + (n + 1) * (end - start) / count,
      @splitters,
      edit lane,
    )
  })

  @gather(count)
}

pub inline fn Lane.add(edit self, splitters: Splitters, key: [u8], slot: u32) {
  bucket = splitters.bucket_of(key)
  put_entry(edit @bins[bucket], key[splitters.lead_sizes[bucket]..], slot)
}

// Also returns how many entries have the key of an earlier one.
pub fn Sorter.into_tree(take self, width: Width = default_width) -> (PackedTree, Size) {
  Sorter { splitters, buckets, .. } = take self
  var parts = List<Part>()
  for n, bucket in take buckets {
    lead = splitters.keys.get(n).map(key => copy key[..splitters.lead_sizes[n]]) else []
    parts.push(Part { pieces: take bucket.pieces, lead, level: Level.new(width) })
  }

  parts.parallel_each((_, edit part) => part.sort(width))
  var level = Level.new(width), repeats = 0
  for part in take parts {
    repeats += part.repeats
    level.append(take part.level)
  }

  (level.into_tree(), repeats)
}

fn Sorter.gather(edit self, lane_count: Int) {
  lanes = @lanes[..lane_count]
  @buckets.parallel_chunks(64, (first, edit buckets) => {
    for n, edit bucket in buckets {
      size = lanes.sum(lane => lane.bins[first + n].size)
      if size == 0 { continue }
      var piece = List<u8>()
      piece.reserve_exact(size)
      for lane in lanes { piece.extend(lane.bins[first + n]) }
      bucket.pieces.push(piece)
    }
  })
}

fn Splitters.of(take sample: List<List<u8>>) -> Splitters {
  var keys = List<List<u8>>()
  for at, key in take sample.sorted() {
    if at % samples_per_bucket == samples_per_bucket / 2 { keys.push(key) }
  }

  keys.dedup()
  lead = if keys.is_empty() { List<u8>() } else { copy keys[0].common_prefix(keys[keys.size - 1]) }
  var heads = keys.map(key => word_at(key, lead.size))
  heads.grow_to(1 << keys.size.bit_width(), u64.max_value())
  lead_sizes = List.filled_by(keys.size + 1, n => {
    if n == 0 or n == keys.size { return u16(0) }
    u16(min(keys[n - 1].common_prefix(keys[n]).size, longest_prefix))
  })

  Splitters { keys, lead, heads, lead_sizes }
}

// Returns how many splitters are at most this key.
inline fn Splitters.bucket_of(self, key: [u8]) -> Int {
  if not key.starts_with(@lead) {
    return if key.less(@lead) { 0 } else { @keys.size }
  }

  head = word_at(key, @lead.size)
  var below = 0, step = @heads.size / 2
  while step > 0 {
    below += step * Int(@heads[below + step - 1] < head)
    step /= 2
  }

  if @heads[below] != head { return below }
  below + @keys[below..].partition_point(splitter => not key.less(splitter))
}

// A bucket, before and after it's sorted.
type Part { pieces: List<List<u8>>, lead: List<u8>, level: Level, repeats: Size = 0 }

fn Part.sort(edit self, width: Width) {
  var entries = Run {}, at = 0
  entries.bytes.reserve_exact(@pieces.sum(piece => piece.size))
  for piece in take @pieces.take() { entries.bytes.extend(piece) }
  while at < entries.bytes.size {
    entries.starts.push(at)
    at = entry_at(entries.bytes, at).end
  }

  @repeats = sort_by_key(edit entries)
  @level = Level.of_sorted(entries, @lead, width)
}

// Entries from `start` up to `end` whose keys are known to agree in their first `depth` bytes.
type Tie { start: Int, end: Int, depth: Int }

// A stable sort, which returns how many entries have the key of an earlier one.
//
// Each entry becomes one word, with the next bytes of its key above its number. Those are sorted as
// plain numbers, and any that tie are sorted again by the bytes that follow.
fn sort_by_key(edit entries: Run) -> Size {
  number_bits = entries.size().bit_width()
  number_mask = (u64(1) << number_bits) - 1
  bytes_per_pass = (64 - number_bits) / 8
  var words = List.filled_by(entries.size(), n => u64(n)), repeats = 0
  var ties: List<Tie> = [Tie { start: 0, end: words.size, depth: 0 }]
  while ties.pop() is some(tie) {
    edit tied = words[tie.start..tie.end]
    var longest = 0
    for edit word in tied {
      key = entries.at(Int(word & number_mask)).key
      word = (word_at(key, tie.depth) & ~number_mask) | (word & number_mask)
      longest = max(longest, key.size)
    }

    if not tied.is_sorted() { numbers.sort_u64s(edit tied) }
    depth = tie.depth + bytes_per_pass
    if longest <= depth {
      for at in 1..tied.size { repeats += Int((tied[at - 1] ^ tied[at]) <= number_mask) }
      continue
    }

    var first = 0
    for at in 1..=tied.size {
      if at < tied.size and (tied[first] ^ tied[at]) <= number_mask { continue }
      if at - first > 1 {
        ties.push(Tie { start: tie.start + first, end: tie.start + at, depth })
      }

      first = at
    }
  }

  entries.starts = words.map(word => entries.starts[Int(word & number_mask)])
  repeats
}
