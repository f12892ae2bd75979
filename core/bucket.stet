// The entries whose keys fall in one range, on their way from a scan to a tree's leaves. What all
// of those keys start with is left out.
//
// An entry whose key is then at most four bytes is *short*, and is one word: its key above its
// slot. A *long* one is its slot, the size of its key, and the key.

import sorted/numbers
import ./packed_tree { Level }
import ./run { Run, Span }
import ./strip { Strip }
import ./tree { Width }
import ./words { first_bytes, word_at, word_in }

// A long entry's header is four bytes of slot, and then one of size.
const header_size = 4 + 1

// In place of a key's size, this says that the header is a wide one, and has the size in eight more
// bytes.
const size_follows = 255
const wide_header_size = header_size + 8

// What an entry needs besides its key: a wide header, in two words, and one more word, since keys
// are stored a word at a time and the last may run on.
const spare_room = 3 * 8

// Collects entries for a bucket. `long` is kept at its greatest size, and `used` says how much of
// it has entries, since that's quicker than pushing them.
pub type Bin { short: List<u64> = [], long: List<u8> = [], used: Size = 0 }

pub fn Bin.new() -> Bin { Bin {} }

pub fn Bin.clear(edit self) {
  @short.clear()
  @used = 0
}

// The key runs from `start` up to `end`.
pub inline fn Bin.add(edit self, bytes: [u8], start: Size, end: Size, slot: u32) {
  size = end - start
  if size <= 4 { return @short.push(word_in(bytes, start, end) | slot) }

  if @long.size - @used < size + spare_room { @long.grow_to(2 * (@used + size + spare_room), 0) }

  edit out = @long[@used..]
  out.store_le64(0, u64(slot) | (u64(min(size, size_follows)) << 32))
  key_start = if size < size_follows { header_size } else { wide_header_size }
  out.store_le64(header_size, u64(size))
  for at in 0..size by 8 { out.store_be64(key_start + at, word_at(bytes, start + at)) }
  @used += key_start + size
}

// Entries are kept in pieces of just the size that they need.
pub type Bucket { short: List<List<u64>> = [], long: List<List<u8>> = [] }

pub fn Bucket.new() -> Bucket { Bucket {} }

// The bins' slots must ascend, and come after any that were added before.
pub fn Bucket.add(edit self, bins: [read Bin]) {
  var short = List<u64>(), long = List<u8>()
  short.reserve_exact(bins.sum(bin => bin.short.size))
  long.reserve_exact(bins.sum(bin => bin.used))
  for bin in bins {
    short.extend(bin.short)
    long.extend(bin.long[..bin.used])
  }

  if not short.is_empty() { @short.push(short) }
  if not long.is_empty() { @long.push(long) }
}

// `lead` is what was left out of each key. Also returns how many entries have the key of an
// earlier one.
pub fn Bucket.into_level(take self, lead: [u8], width: Width) -> (Level, Size) {
  var short = joined(take @short), repeats = 0
  if @long.is_empty() {
    numbers.sort_u64s(edit short)
    for at in 1..short.size { repeats += Int((short[at - 1] ^ short[at]) >> 32 == 0) }
    return (
      Level.of_leaves(short.size, width, (start, end) => Strip.of_short(short[start..end], lead)),
      repeats,
    )
  }

  var entries = run_of(joined(take @long), short)
  repeats = sort_by_key(edit entries)
  (
    Level.of_leaves(entries.size(), width, (start, end) => Strip.of(entries, start, end, lead)),
    repeats,
  )
}

fn joined<T: Plain>(take pieces: List<List<T>>) -> List<T> {
  var all = List<T>()
  all.reserve_exact(pieces.sum(piece => piece.size))
  for piece in take pieces { all.extend(piece) }
  all
}

// No short key equals a long one, so equal keys stay in order of their slots.
fn run_of(take long: List<u8>, short: [u64]) -> Run {
  var spans = List<Span>(), at = 0
  while at < long.size {
    header = long.load_le64(at)
    var start = at + header_size, size = Int((header >> 32) & 255)
    if size == size_follows {
      size = Int(long.load_le64(start))
      start = at + wide_header_size
    }

    at = start + size
    spans.push(Span { start, end: at, slot: u32.wrap(header) })
  }

  var entries = Run { bytes: long, spans }
  for word in short {
    size = 8 - min(Int((word & first_bytes[4]).trailing_zeros()) / 8, 8)
    entries.push(word.be_bytes()[..size], u32.wrap(word))
  }

  entries
}

// Entries from `start` up to `end` whose keys are known to agree in their first `depth` bytes.
type Tie { start: Size, end: Size, depth: Size }

// A stable sort, which returns how many entries have the key of an earlier one.
//
// Each entry becomes one word, with the next bytes of its key above its number. Those are sorted as
// plain numbers, and any that tie are sorted again by the bytes that follow.
fn sort_by_key(edit entries: Run) -> Size {
  number_bits = entries.size().bit_width()
  number_mask = (u64(1) << number_bits) - 1
  bytes_per_pass = (64 - number_bits) / 8
  var words = List.filled_by(entries.size(), n => u64(n)), repeats = 0
  var ties: List<Tie> = [Tie { start: 0, end: words.size, depth: 0 }]
  while ties.pop() is some(tie) {
    edit tied = words[tie.start..tie.end]
    var longest = 0
    for edit word in tied {
      span = entries.spans[Int(word & number_mask)]
      next = word_in(entries.bytes, span.start + tie.depth, span.end)
      word = (next & ~number_mask) | (word & number_mask)
      longest = max(longest, span.end - span.start)
    }

    if not tied.is_sorted() { numbers.sort_u64s(edit tied) }
    depth = tie.depth + bytes_per_pass
    if longest <= depth {
      for at in 1..tied.size { repeats += Int((tied[at - 1] ^ tied[at]) <= number_mask) }
      continue
    }

    var first = 0
    for at in 1..=tied.size {
      if at < tied.size and (tied[first] ^ tied[at]) <= number_mask { continue }
      if at - first > 1 {
        ties.push(Tie { start: tie.start + first, end: tie.start + at, depth })
      }

      first = at
    }
  }

  entries.spans = words.map(word => entries.spans[Int(word & number_mask)])
  repeats
}
