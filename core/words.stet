// Reads and writes packed keys eight bytes at a time. A packed key never ends in a zero, so padding
// keys with zeros changes neither their order nor which of them are equal.

// Returns the eight bytes from `at` on, padded with zeros, as a number that sorts as they do.
pub inline fn word_at(bytes: [u8], at: Int) -> u64 {
  if at <= bytes.size - 8 { return bytes.load_be64(at) }
  if at >= bytes.size { return 0 }
  bytes[at..].load_le64_padded().swap_bytes()
}

// The same for a key that runs up to `end` in a longer list. Its size costs no branches.
pub inline fn word_in(bytes: [u8], at: Size, end: Size) -> u64 {
  word_at(bytes, at) & first_bytes[(end - at).clamp(0, 8)]
}

// A mask of a word's first bytes, for each count from none to eight.
pub const first_bytes: [u64; 9] = [
  0,
  0xff00_0000_0000_0000,
  0xffff_0000_0000_0000,
  0xffff_ff00_0000_0000,
  0xffff_ffff_0000_0000,
  0xffff_ffff_ff00_0000,
  0xffff_ffff_ffff_0000,
  0xffff_ffff_ffff_ff00,
  0xffff_ffff_ffff_ffff,
]

// Appends `bytes`. For short ones this is quicker than `extend`.
pub inline fn put_bytes(edit out: List<u8>, bytes: [u8]) {
  end = out.size + bytes.size
  for at in 0..bytes.size by 8 { out.put_be64(word_at(bytes, at)) }
  out.truncate(end)
}
