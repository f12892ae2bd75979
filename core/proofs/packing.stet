// Why packed numbers and texts keep their order, alone or with other parts around them.

part of packing

// Whether the two differ in a byte that both have, and the first is less there. Whatever follows
// them then can't change their order.
spec fn is_decided(low: [u8], high: [u8]) -> Bool {
  any at in 0..min(low.size, high.size) { low[..at] == high[..at] and low[at] < high[at] }
}

spec fn is_trimmed(key: [u8], padded: [u8]) -> Bool {
  key.is_prefix_of(padded)
    and key.last() != 0
    and every at in key.size..padded.size { padded[at] == 0 }
}

spec fn size_of_number(bits: u64, is_negative: Bool) -> Int {
  claim 0 <= result <= 8

  (Int((if is_negative { ~bits } else { bits }).bit_width()) + 7) / 8
}

spec fn is_number(bytes: [u8], bits: u64, is_negative: Bool) -> Bool {
  size = size_of_number(bits, is_negative)
  bytes.size == 1 + size
    and bytes[0] == (if is_negative { 0x7f - size } else { 0x80 + size })
    and every n in 0..size { bytes[1 + n] == byte_of(bits, 8 - size + n) }
}

spec fn is_text(bytes: [u8], text: [u8]) -> Bool {
  bytes.size == text.size + 1
    and bytes[text.size] == 0
    and every at, byte in text { bytes[at] == byte + 1 }
}

// A negative number's bits are its two's complement.
pub proof fn numbers_keep_their_order(
  low: (u64, Bool),
  high: (u64, Bool),
  first: [u8],
  second: [u8],
) {
  require is_number(first, low.0, low.1), is_number(second, high.0, high.1)
  require if low.1 == high.1 { low.0 < high.0 } else { low.1 }
  claim is_decided(first, second)

  if first[0] == second[0] {
    n = Int((low.0 ^ high.0).leading_zeros()) / 8
    prove every m in 0..8 { m >= n or byte_of(low.0, m) == byte_of(high.0, m) } by bits
    prove byte_of(low.0, n) < byte_of(high.0, n) by bits
    at = n - 7 + size_of_number(low.0, low.1)
    prove first[..at] == second[..at] and first[at] < second[at]
  }
}

proof fn has_no_255(text: [u8]) {
  require is_utf8(text)
  claim every at in 0..text.size { text[at] < 255 }
}

pub proof fn texts_keep_their_order(low: [u8], high: [u8], first: [u8], second: [u8]) {
  require is_text(first, low), is_text(second, high), low.less(high)
  require low.size <= 1 << 48, high.size <= 1 << 48
  claim is_decided(first, second)

  at = low.common_prefix(high).size
  less_past(low, high, at)
  prove first[..at] == second[..at] and first[at] < second[at]
}

// The parts before are equal, and those after may be anything.
pub proof fn keys_keep_their_order(
  before: [u8],
  parts: ([u8], [u8]),
  after: ([u8], [u8]),
  first: [u8],
  second: [u8],
) {
  require is_decided(parts.0, parts.1)
  require is_trimmed(first, before + parts.0 + after.0),
    is_trimmed(second, before + parts.1 + after.1)
  claim first.less(second)

  prove every at in 0..min(parts.0.size, parts.1.size) {
    if parts.0[..at] == parts.1[..at] and parts.0[at] < parts.1[at] { first.less(second) }
  } by {
    end = before.size + at
    less_past(first, second, min(end, first.size))
  }
}

// These two put the lemmas together, for the real packers of Int and Text. Nothing calls them.
internal fn ints_pack_in_order(low: Int, high: Int) -> (List<u8>, List<u8>) {
  require low < high
  claim result.0.less(result.1)

  var first = List<u8>(), second = List<u8>()
  ends = (put_key(low, edit first, 0), put_key(high, edit second, 0))
  spec numbers = ((u64.wrap(low), low < 0), (u64.wrap(high), high < 0))
  spec parts = (
    first[..1 + size_of_number(numbers.0.0, low < 0)],
    second[..1 + size_of_number(numbers.1.0, high < 0)],
  )
  proof numbers_keep_their_order(numbers.0, numbers.1, parts.0, parts.1)
  proof keys_keep_their_order([], parts, ([], []), first[..ends.0], second[..ends.1])
  (copy first[..ends.0], copy second[..ends.1])
}

internal fn texts_pack_in_order(low: Text, high: Text) -> (List<u8>, List<u8>) {
  require low < high
  claim result.0.less(result.1)

  var first = List<u8>(), second = List<u8>()
  ends = (put_key(low, edit first, 0), put_key(high, edit second, 0))
  spec parts = (first[..low.size + 1], second[..high.size + 1])
  proof texts_keep_their_order(low.bytes, high.bytes, parts.0, parts.1)
  proof keys_keep_their_order([], parts, ([], []), first[..ends.0], second[..ends.1])
  (copy first[..ends.0], copy second[..ends.1])
}
