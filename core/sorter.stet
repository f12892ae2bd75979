// Sorts a scan's entries into a packed tree.
//
// A sample of the keys divides them into buckets that fit in a core's cache. Entries go to their
// buckets as they're scanned, and each bucket is then sorted and made into leaves by itself. Both
// steps use any cores that are idle, and the leaves reuse the memory that the buckets give up.

import ./bucket { Bin, Bucket }
import ./packed_tree { Level, PackedTree, default_width }
import ./splitters { Block, Splitters, block_size }
import ./tree { Width }

// A stretch of the scan is divided among this many lanes at most, with at least `shortest_lane`
// slots in each.
const most_lanes = 4
const shortest_lane = 4096

pub type Sorter { splitters: Splitters, lanes: List<Lane>, buckets: List<Bucket> }

// Collects part of a stretch, with a bin for each bucket. Its lists are used again for each
// stretch.
pub type Lane { bins: List<Bin>, block: Block = Block {} }

// A poor sample only makes the sort slower.
pub fn Sorter.new(take sample: List<List<u8>>) -> Sorter {
  splitters = Splitters.of(sample)
  Sorter { lanes: [], buckets: List.filled(splitters.lead_sizes.size, Bucket.new()), splitters }
}

// Adds the slots from `start` up to `end`, which must come after any that were added before. `scan`
// is called on parts of that range, and has to add each part's entries to its lane, in order.
pub inline fn Sorter.add_stretch(
  edit self,
  start: Size,
  end: Size,
  scan: pure fn(Int, Int, Splitters, edit Lane),
) {
  count = ((end - start) / shortest_lane).clamp(1, most_lanes)
  while @lanes.size < count {
    @lanes.push(Lane { bins: List.filled(@buckets.size, Bin.new()) })
  }

  @lanes[..count].parallel_each((n, edit lane) => {
    for edit bin in lane.bins { bin.clear() }
    scan(
      start + n * (end - start) / count,
      start + (n + 1) * (end - start) / count,
      @splitters,
      edit lane,
    )
    lane.empty_block(@splitters)
  })

  @gather(count)
}

// `put_key` has to store the entry's packed key at the position that it's given, and return its
// end.
pub inline fn Lane.add(
  edit self,
  splitters: Splitters,
  slot: u32,
  put_key: fn(edit List<u8>, Size) -> Size,
) {
  at = @block.size
  @block.bounds[at + 1] = put_key(edit @block.bytes, @block.bounds[at])
  @block.slots[at] = slot
  @block.size = at + 1
  if at + 1 == block_size { @empty_block(splitters) }
}

fn Lane.empty_block(edit self, splitters: Splitters) {
  buckets = splitters.buckets_of(@block)
  for at in 0..@block.size {
    start = @block.bounds[at] + splitters.lead_sizes[buckets[at]]
    @bins[buckets[at]].add(@block.bytes, start, @block.bounds[at + 1], @block.slots[at])
  }

  @block.size = 0
}

// Also returns how many entries have the key of an earlier one.
pub fn Sorter.into_tree(take self, width: Width = default_width) -> (PackedTree, Size) {
  Sorter { splitters, buckets, .. } = take self
  var parts = List<Part>()
  for bucket in take buckets { parts.push(Part { bucket, level: Level.new(width) }) }
  parts.parallel_each((n, edit part) => {
    lead = splitters.lead_of(n)
    (part.level, part.repeats) = replace(edit part.bucket, Bucket.new()).into_level(lead, width)
  })

  var level = Level.new(width), repeats = 0
  for part in take parts {
    repeats += part.repeats
    level.append(take part.level)
  }

  (level.into_tree(), repeats)
}

fn Sorter.gather(edit self, lane_count: Int) {
  lanes = @lanes[..lane_count]
  @buckets.parallel_chunks(64, (first, edit buckets) => {
    for n, edit bucket in buckets { bucket.add(lanes.map(lane => lane.bins[first + n])) }
  })
}

// A bucket, before and after it's sorted.
type Part { bucket: Bucket, level: Level, repeats: Size = 0 }
