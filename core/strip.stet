// The sorted entries of one node of a packed tree.
//
// What all their keys start with is stored once. Each entry is then a cell of one size, with the
// rest of its key, padded with zeros, and as many bytes of its slot as the greatest needs. Most
// cells fit in a word, and are compared as one number.

import ./run { Run }
import ./words { first_bytes, put_bytes, word_at }

pub const longest_prefix = 65_535

// More of a key than this goes in a tail, so that one long key doesn't widen every cell.
const widest_key = 32

// Follows the last cell, so that a word can be read from anywhere in it.
const margin = 8

// Room is added in small steps, since doubling would leave a quarter of an index unused.
const growth = 64

pub type Strip {
  bytes: List<u8>,

  // If any entry has a tail, each has an item here.
  tails: Box<List<List<u8>>>? = none,
  pub readonly size: u16 = 0,
  prefix_size: u16 = 0,
  key_width: u8 = 0,
  slot_width: u8 = 1,
}

// Takes the entries from `start` up to `end`, which must ascend, with `lead` before each key.
pub fn Strip.of(entries: Run, start: Int, end: Int, lead: [u8] = []) -> Strip {
  require lead.size <= longest_prefix

  if start == end { return Strip { bytes: List.filled(margin, 0) } }
  common = entries.at(start).key.common_prefix(entries.at(end - 1).key)
  shared = min(common.size, longest_prefix - lead.size)
  var longest = 0, slot_bits: u32 = 1
  for at in start..end {
    entry = entries.at(at)
    longest = max(longest, entry.key.size)
    slot_bits |= entry.slot
  }

  key_width = min(longest - shared, widest_key)
  slot_width = (Int(slot_bits.bit_width()) + 7) / 8
  var cell = lead.size + shared, bytes = List<u8>()
  byte_count = cell + (end - start) * (key_width + slot_width) + margin
  bytes.reserve_exact(byte_count.round_up(growth))
  bytes.extend(lead)
  bytes.extend(common[..shared])
  bytes.grow_to(byte_count, 0)

  // Each store may run on into the next cell, which is written afterward.
  for at in start..end {
    entry = entries.at(at)
    for offset in 0..key_width by 8 {
      bytes.store_be64(cell + offset, word_at(entry.key, shared + offset))
    }

    bytes.store_be32(cell + key_width, entry.slot << (32 - 8 * slot_width))
    cell += key_width + slot_width
  }

  var strip = Strip {
    bytes,
    size: u16(end - start),
    prefix_size: u16(lead.size + shared),
    key_width: u8(key_width),
    slot_width: u8(slot_width),
  }

  if longest > shared + key_width {
    strip.tails = Box.of(List.filled_by(end - start, n => {
      copy after(entries.at(start + n).key, shared + key_width)
    }))
  }

  strip
}

pub inline fn Strip.slot_at(self, at: Int) -> u32 {
  @bytes.load_be32(@cell(at) + @key_width) >> (32 - 8 * Int(@slot_width))
}

// Replaces `out` with an entry's key.
pub fn Strip.key_into(self, at: Int, edit out: List<u8>) {
  out.clear()
  put_bytes(edit out, @prefix())
  put_bytes(edit out, @bytes[@cell(at)..@cell(at) + @key_width])
  put_bytes(edit out, @tail(at))
  while out.last() == 0 { out.pop() }
}

pub fn Strip.entries(self) -> Run {
  var entries = Run {}, key = List<u8>()
  entries.starts.reserve(@size + 1)
  for at in 0..@size {
    @key_into(at, edit key)
    entries.push(key, @slot_at(at))
  }

  entries
}

pub fn Strip.has_key_at(self, at: Int, key: [u8]) -> Bool {
  @side_of(key) == 0 and @compare_key(at, key[@prefix_size..]) == 0
}

// A node is rarely in the cache, so this asks for all of it at once, where a binary search would
// wait for each line in turn.
pub inline fn Strip.prefetch(self) {
  for at in 0..@bytes.size by 64 { @bytes.prefetch(at) }
}

// Returns how many entries come before this key and slot.
pub fn Strip.position(self, key: [u8], slot: Size) -> Int {
  side = @side_of(key)
  if side != 0 {
    return if side < 0 { 0 } else { Int(@size) }
  }

  rest = key[@prefix_size..]
  head = word_at(rest, 0)
  cells = @bytes[@prefix_size..]
  stride = @stride()
  if stride <= 8 and rest.size <= @key_width and slot >> (8 * Int(@slot_width)) == 0 {
    // What follows a cell in its word can't make it less than this.
    wanted = head | (u64(slot) << (64 - 8 * stride))
    return Int(@size).partition_point(at => cells.load_be64(at * stride) < wanted)
  }

  mask = first_bytes[min(Int(@key_width), 8)]
  Int(@size).partition_point(at => {
    word = cells.load_be64(at * stride) & mask
    if word != head & mask { return word < head }
    order = @compare_key(at, rest)
    order < 0 or (order == 0 and @slot_at(at) < slot)
  })
}

// `at` must be the entry's position.
pub fn Strip.insert(edit self, at: Int, key: [u8], slot: u32) {
  if not @can_hold(key, slot) {
    var entries = @entries()
    entries.insert(at, key, slot)
    self = Strip.of(entries, 0, entries.size())
    return
  }

  (cell, stride, old_size) = (@cell(at), @stride(), @bytes.size)
  @bytes.reserve_exact((old_size + stride).round_up(growth) - old_size)
  @bytes.grow_by(stride, 0)
  @bytes.copy_items(cell, cell + stride, old_size - cell)
  for offset in 0..Int(@key_width) {
    @bytes[cell + offset] = key.get(@prefix_size + offset) else 0
  }

  for back in 0..Int(@slot_width) {
    @bytes[cell + stride - 1 - back] = u8((slot >> (8 * back)) & 255)
  }

  if edit @tails is some(tails) {
    tails.insert(at, copy after(key, Int(@prefix_size) + @key_width))
  }

  @size += 1
}

pub fn Strip.remove(edit self, at: Int) {
  require 0 <= at < @size

  @bytes.remove_range(@cell(at), @cell(at + 1))
  if edit @tails is some(tails) { tails.remove(at) }
  @size -= 1
}

inline fn after(key: [u8], at: Int) -> [u8] { key[min(at, key.size)..] }

inline fn Strip.prefix(self) -> [u8] { @bytes[..@prefix_size] }

inline fn Strip.stride(self) -> Int { Int(@key_width) + @slot_width }

inline fn Strip.cell(self, at: Int) -> Int { @prefix_size + at * @stride() }

inline fn Strip.tail(self, at: Int) -> [u8] {
  if @tails is some(tails) { tails[at] } else { [] }
}

fn Strip.can_hold(self, key: [u8], slot: u32) -> Bool {
  @side_of(key) == 0
    and (key.size <= Int(@prefix_size) + @key_width or @tails is not none)
    and Int(slot) >> (8 * Int(@slot_width)) == 0
}

// Returns 0 if the key starts with the prefix, and else its sign says which side the key is on.
inline fn Strip.side_of(self, key: [u8]) -> Int {
  order = compare_start(key, @bytes, @prefix_size)
  if order == 0 and key.size < @prefix_size { -1 } else { order }
}

// The result's sign compares an entry's key with another, given by what follows its prefix.
fn Strip.compare_key(self, at: Int, rest: [u8]) -> Int {
  order = compare_start(rest, @bytes[@cell(at)..], @key_width)
  if order != 0 { return -order }
  (tail, other) = (@tail(at), after(rest, @key_width))
  if tail == other { 0 } else if tail.less(other) { -1 } else { 1 }
}

// The result's sign compares the first `size` bytes of each. `stored` must end in a margin.
inline fn compare_start(key: [u8], stored: [u8], size: Int) -> Int {
  for at in 0..size by 8 {
    mask = first_bytes[min(size - at, 8)]
    (word, other) = (word_at(key, at) & mask, stored.load_be64(at) & mask)
    if word != other {
      return if word < other { -1 } else { 1 }
    }
  }

  0
}
