// Reads and writes packed keys eight bytes at a time. A packed key never ends in a zero, so padding
// keys with zeros changes neither their order nor which of them are equal.

// A key's byte, where it's padded with zeros.
pub spec fn byte_at(bytes: [u8], at: Int) -> u8 { bytes.get(at) else 0 }

// A word's bytes are numbered from the most significant.
pub spec fn byte_of(word: u64, n: Int) -> u8 {
  require 0 <= n < 8

  u8.wrap(word >> (56 - 8 * n))
}

// Returns the eight bytes from `at` on, padded with zeros, as a number that sorts as they do.
pub inline fn word_at(bytes: [u8], at: Int) -> u64 {
  claim every n in 0..8 { byte_of(result, n) == byte_at(bytes, at + n) }

  if at <= bytes.size - 8 { return bytes.load_be64(at) }
  if at >= bytes.size { return 0 }
  bytes[at..].load_le64_padded().swap_bytes()
}

// The same for a key that runs up to `end` in a longer list. Its size costs no branches.
pub inline fn word_in(bytes: [u8], at: Size, end: Size) -> u64 {
  claim every n in 0..8 {
    byte_of(result, n) == if at + n < end { byte_at(bytes, at + n) } else { 0 }
  }

  word_at(bytes, at) & first_bytes[(end - at).clamp(0, 8)]
}

// A mask of a word's first bytes, for each count from none to eight.
pub const first_bytes: [u64; 9] = [
  0,
  0xff00_0000_0000_0000,
  0xffff_0000_0000_0000,
  0xffff_ff00_0000_0000,
  0xffff_ffff_0000_0000,
  0xffff_ffff_ff00_0000,
  0xffff_ffff_ffff_0000,
  0xffff_ffff_ffff_ff00,
  0xffff_ffff_ffff_ffff,
]

// Appends `bytes`. For short ones this is quicker than `extend`.
pub inline fn put_bytes(edit out: List<u8>, bytes: [u8]) {
  claim out == old out + bytes

  end = out.size + bytes.size
  for at in 0..bytes.size by 8 {
    invariant out.size == old out.size + at and out[..old out.size] == old out
    invariant every n in 0..at { out[old out.size + n] == byte_at(bytes, n) }

    out.put_be64(word_at(bytes, at))
  }

  out.truncate(end)
}
