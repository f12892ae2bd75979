// The sorted entries of one node of a packed tree.
//
// What all their keys start with is stored once. Each entry is then a cell of one size, with the
// rest of its key, padded with zeros, and as many bytes of its slot as the greatest needs. Most
// cells fit in a word, and are compared as one number.

import ./run { Run }
import ./words { first_bytes, put_bytes, word_at, word_in }

const longest_prefix = 65_535
pub const longest_lead = longest_prefix - 4

// More of a key than this goes in a tail, so that one long key doesn't widen every cell.
const widest_key = 32

// Follows the last cell, so that a word can be read from anywhere in it.
const margin = 8

// Room is added in small steps, since doubling would leave a quarter of an index unused.
const growth = 64

pub type Strip {
  bytes: List<u8>,

  // If any entry has a tail, each has an item here.
  tails: Box<List<List<u8>>>? = none,
  pub readonly size: u16 = 0,
  prefix_size: u16 = 0,
  key_width: u8 = 0,
  slot_width: u8 = 1,
}

pub fn Strip.empty() -> Strip {
  claim result.size == 0

  Strip.blank([], [], 0, 0, 0)
}

// Takes the entries from `start` up to `end`, which must ascend, with `lead` before each key.
pub fn Strip.of(entries: Run, start: Int, end: Int, lead: [u8] = []) -> Strip {
  require lead.size <= longest_lead
  claim result.size == end - start

  if start == end { return Strip.empty() }
  spans = entries.spans[start..end]
  common = entries.key(start).common_prefix(entries.key(end - 1))
  shared = min(common.size, longest_prefix - lead.size)
  var longest = 0, slot_bits: u32 = 0
  for span in spans {
    longest = max(longest, span.end - span.start)
    slot_bits |= span.slot
  }

  key_width = min(longest - shared, widest_key)
  var strip = Strip.blank(lead, common[..shared], spans.size, key_width, slot_bits)
  (stride, slot_shift) = (strip.stride(), 32 - 8 * Int(strip.slot_width))
  edit cells = strip.bytes[strip.prefix_size..]

  // Each store may run on into the next cell, which is written afterward.
  for at, span in spans {
    for offset in 0..key_width by 8 {
      word = word_in(entries.bytes, span.start + shared + offset, span.end)
      cells.store_be64(at * stride + offset, word)
    }

    cells.store_be32(at * stride + key_width, span.slot << slot_shift)
  }

  if longest > shared + key_width {
    strip.tails = Box.of(
      List.filled_by(spans.size, n => copy after(entries.key(start + n), shared + key_width))
    )
  }

  strip
}

// The same for entries that are each a word, with four bytes of key above the slot.
pub fn Strip.of_short(entries: [u64], lead: [u8]) -> Strip {
  require not entries.is_empty(), lead.size <= longest_lead
  claim result.size == entries.size

  var bits: u64 = 0
  for entry in entries { bits |= entry }
  longest = 4 - Int(u32(bits >> 32).trailing_zeros()) / 8
  shared = min(Int((entries[0] ^ entries[entries.size - 1]).leading_zeros()) / 8, longest)
  common = entries[0].be_bytes()
  var strip = Strip.blank(lead, common[..shared], entries.size, longest - shared, u32.wrap(bits))
  stride = strip.stride()
  edit cells = strip.bytes[strip.prefix_size..]
  for at, entry in entries {
    key = (entry & first_bytes[4]) <<% (8 * shared)
    cells.store_be64(at * stride, key | (u64(u32.wrap(entry)) << (64 - 8 * stride)))
  }

  strip
}

// Makes a strip whose cells are all zeros. `slot_bits` has every bit that any slot does.
fn Strip.blank(lead: [u8], common: [u8], size: Size, key_width: Int, slot_bits: u32) -> Strip {
  slot_width = (Int((slot_bits | 1).bit_width()) + 7) / 8
  prefix_size = lead.size + common.size
  byte_count = prefix_size + size * (key_width + slot_width) + margin
  var bytes = List<u8>()
  bytes.reserve_exact(byte_count.round_up(growth))
  bytes.extend(lead)
  bytes.extend(common)
  bytes.grow_to(byte_count, 0)
  Strip {
    bytes,
    size: u16(size),
    prefix_size: u16(prefix_size),
    key_width: u8(key_width),
    slot_width: u8(slot_width),
  }
}

pub inline fn Strip.slot_at(self, at: Int) -> u32 {
  @bytes.load_be32(@cell(at) + @key_width) >> (32 - 8 * Int(@slot_width))
}

// Replaces `out` with an entry's key.
pub fn Strip.key_into(self, at: Int, edit out: List<u8>) {
  out.clear()
  put_bytes(edit out, @prefix())
  put_bytes(edit out, @bytes[@cell(at)..@cell(at) + @key_width])
  put_bytes(edit out, @tail(at))
  while out.last() == 0 { out.pop() }
}

pub fn Strip.entries(self) -> Run {
  claim result.size() == @size

  var entries = Run {}, key = List<u8>()
  entries.spans.reserve(@size + 1)
  for at in 0..@size {
    @key_into(at, edit key)
    entries.push(key, @slot_at(at))
  }

  entries
}

pub fn Strip.has_key_at(self, at: Int, key: [u8]) -> Bool {
  @side_of(key) == 0 and @compare_key(at, after(key, @prefix_size)) == 0
}

// A node is rarely in the cache, so this asks for all of it at once, where a binary search would
// wait for each line in turn.
pub inline fn Strip.prefetch(self) {
  for at in 0..@bytes.size by 64 { @bytes.prefetch(at) }
}

// Returns how many entries come before this key and slot.
pub fn Strip.position(self, key: [u8], slot: Size) -> Int {
  side = @side_of(key)
  if side != 0 {
    return if side < 0 { 0 } else { Int(@size) }
  }

  rest = after(key, @prefix_size)
  head = word_at(rest, 0)
  stride = @stride()
  if stride <= 8 and rest.size <= @key_width and slot >> (8 * Int(@slot_width)) == 0 {
    // What follows a cell in its word can't make it less than this.
    wanted = head | (u64(slot) << (64 - 8 * stride))
    return @count_below(wanted)
  }

  mask = first_bytes[min(Int(@key_width), 8)]
  first = @count_below(head & mask)
  if first == @size or @bytes.load_be64(@cell(first)) & mask != head & mask { return first }

  end = if head | ~mask == u64.max_value() { Int(@size) } else { @count_below((head | ~mask) + 1) }
  first + (end - first).partition_point(n => {
    order = @compare_key(first + n, rest)
    order < 0 or (order == 0 and @slot_at(first + n) < slot)
  })
}

// `at` must be the entry's position.
pub fn Strip.insert(edit self, at: Int, key: [u8], slot: u32) {
  claim @size == old @size + 1

  if not @can_hold(key, slot) {
    var entries = @entries()
    entries.insert(at, key, slot)
    self = Strip.of(entries, 0, entries.size())
    return
  }

  (cell, stride, old_size) = (@cell(at), @stride(), @bytes.size)
  @bytes.reserve_exact((old_size + stride).round_up(growth) - old_size)
  @bytes.grow_by(stride, 0)
  @bytes.copy_items(cell, cell + stride, old_size - cell)
  for offset in 0..Int(@key_width) {
    @bytes[cell + offset] = key.get(@prefix_size + offset) else 0
  }

  for back in 0..Int(@slot_width) {
    @bytes[cell + stride - 1 - back] = u8((slot >> (8 * back)) & 255)
  }

  if edit @tails is some(tails) {
    tails.insert(at, copy after(key, Int(@prefix_size) + @key_width))
  }

  @size += 1
}

// Returns false if the entry isn't here.
pub fn Strip.remove_entry(edit self, key: [u8], slot: u32) -> Bool {
  claim if result { @size == old @size - 1 } else { identical(self, old self) }

  at = @position(key, slot)
  if at == @size or @slot_at(at) != slot or not @has_key_at(at, key) { return false }
  @remove(at)
  true
}

pub fn Strip.remove(edit self, at: Int) {
  require 0 <= at < @size

  @bytes.remove_range(@cell(at), @cell(at + 1))
  if edit @tails is some(tails) { tails.remove(at) }
  @size -= 1
}

// Counts the cells that start with a word less than this. Its search has no branches to mispredict.
inline fn Strip.count_below(self, word: u64) -> Int {
  (cells, stride) = (@bytes[@prefix_size..], @stride())

  // Keys that come in order are always at one end.
  if @size == 0 or cells.load_be64(0) >= word { return 0 }
  if cells.load_be64((@size - 1) * stride) < word { return @size }

  // The first step leaves a power of two to search.
  left = 1 << (Int(@size).bit_width() - 1)
  var cell = (@size - left) * stride, jump = left / 2 * stride
  cell = if cells.load_be64(cell) < word { cell } else { 0 }
  while jump >= stride {
    cell = if cells.load_be64(cell + jump) < word { cell + jump } else { cell }
    jump /= 2
  }

  Int(u32(cell) / u32(stride)) + Int(cells.load_be64(cell) < word)
}

inline fn after(key: [u8], at: Int) -> [u8] { key[min(at, key.size)..] }

inline fn Strip.prefix(self) -> [u8] { @bytes[..@prefix_size] }

inline fn Strip.stride(self) -> Int { Int(@key_width) + @slot_width }

inline fn Strip.cell(self, at: Int) -> Int { @prefix_size + at * @stride() }

inline fn Strip.tail(self, at: Int) -> [u8] {
  if @tails is some(tails) { tails[at] } else { [] }
}

fn Strip.can_hold(self, key: [u8], slot: u32) -> Bool {
  @side_of(key) == 0
    and (key.size <= Int(@prefix_size) + @key_width or @tails is not none)
    and Int(slot) >> (8 * Int(@slot_width)) == 0
}

// Returns 0 if the key starts with the prefix, and else its sign says which side the key is on.
inline fn Strip.side_of(self, key: [u8]) -> Int { compare_start(key, @bytes, @prefix_size) }

// The result's sign compares an entry's key with another, given by what follows its prefix.
fn Strip.compare_key(self, at: Int, rest: [u8]) -> Int {
  order = compare_start(rest, @bytes[@cell(at)..], @key_width)
  if order != 0 { return -order }
  (tail, other) = (@tail(at), after(rest, @key_width))
  if tail == other { 0 } else if tail.less(other) { -1 } else { 1 }
}

// The result's sign compares the first `size` bytes of each. `stored` must end in a margin.
inline fn compare_start(key: [u8], stored: [u8], size: Int) -> Int {
  for at in 0..size by 8 {
    mask = first_bytes[min(size - at, 8)]
    (word, other) = (word_at(key, at) & mask, stored.load_be64(at) & mask)
    if word != other {
      return if word < other { -1 } else { 1 }
    }
  }

  0
}
