// Turns keys into bytes that sort as the keys do. An index can then sort and compare them as
// numbers, and store just the bytes in which its neighbors differ.

part proofs/packing

import type_parts
import ./words { byte_at, byte_of, word_at }

// Every type meets this trait, but only some can be packed: integers up to 64 bits, Decimals,
// times, Bool, Char and Text, and the tuples, lists and arrays that are made of those.
//
// No value's bytes are the start of another's of the same type, so parts can be joined.
pub trait Packable reads {
  can_pack() -> Bool uses nothing { true }

  // How much room `put` needs, apart from a margin.
  most_bytes(self) -> Size uses nothing { 9 }

  // Stores the value at this position, and returns its end. It may overwrite the next word too.
  put(self, edit out: [u8], at: Size) -> Size uses nothing
}

// Packs keys for code that doesn't ask for the trait, as the package's public functions can't.
pub type Packer<K> { put: fn(K, edit List<u8>, Size) -> Size }

pub fn Packer.of_type<K: Packable>() -> Packer<K>? {
  if K.can_pack() { Packer { put: put_key<K> } } else { none }
}

// Stores the key at this position, and returns its end. The list grows to beyond that if it has to.
pub inline fn Packer.store(self, key: K, edit out: List<u8>, at: Size) -> Size {
  @put(key, edit out, at)
}

pub fn Packer.pack(self, key: K) -> List<u8> {
  var out = List<u8>()
  end = @put(key, edit out, 0)
  out.truncate(end)
  out
}

fn put_key<K: Packable>(key: K, edit out: List<u8>, start: Size) -> Size {
  room = start + Packable.most_bytes(key) + 8
  if out.size < room { out.grow_to(room, 0) }
  end = Packable.put(key, edit out, start)
  end_before_zeros(out, start, end)
}

// Zeros at the end tell no two keys apart, and words.stet relies on there being none.
inline fn end_before_zeros(bytes: [u8], start: Size, padded_end: Size) -> Size {
  claim if start <= padded_end <= bytes.size {
    start <= result <= padded_end and is_trimmed(bytes[start..result], bytes[start..padded_end])
  }

  var end = padded_end
  while end > start and bytes[end - 1] == 0 { end -= 1 }
  end
}

// The first byte gives the sign and the size, and the number's own bytes follow.
inline fn put_number(edit out: [u8], at: Size, bits: u64, is_negative: Bool) -> Size {
  claim at < result <= out.size and out[..at] == (old out)[..at]
  claim is_number(out[at..result], bits, is_negative)

  size = (Int((if is_negative { ~bits } else { bits }).bit_width()) + 7) / 8
  out[at] = u8(if is_negative { 0x7f - size } else { 0x80 + size })
  out.store_be64(at + 1, bits.rotate_right(8 * size))
  at + 1 + size
}

inline fn put_int(edit out: [u8], at: Size, n: Int) -> Size {
  put_number(edit out, at, u64.wrap(n), n < 0)
}

Int is Packable {
  fn put(self, edit out: [u8], at: Size) -> Size { put_int(edit out, at, self) }
}

i32 is Packable {
  fn put(self, edit out: [u8], at: Size) -> Size { put_int(edit out, at, self) }
}

i16 is Packable {
  fn put(self, edit out: [u8], at: Size) -> Size { put_int(edit out, at, self) }
}

i8 is Packable {
  fn put(self, edit out: [u8], at: Size) -> Size { put_int(edit out, at, self) }
}

u32 is Packable {
  fn put(self, edit out: [u8], at: Size) -> Size { put_int(edit out, at, self) }
}

u16 is Packable {
  fn put(self, edit out: [u8], at: Size) -> Size { put_int(edit out, at, self) }
}

Bool is Packable {
  fn put(self, edit out: [u8], at: Size) -> Size { put_int(edit out, at, Int(self)) }
}

Char is Packable {
  fn put(self, edit out: [u8], at: Size) -> Size { put_int(edit out, at, Int(self)) }
}

Moment is Packable {
  fn put(self, edit out: [u8], at: Size) -> Size { put_int(edit out, at, @micros()) }
}

Duration is Packable {
  fn put(self, edit out: [u8], at: Size) -> Size { put_int(edit out, at, @micros()) }
}

every Decimal is Packable {
  fn put(self, edit out: [u8], at: Size) -> Size { put_int(edit out, at, @units) }
}

u64 is Packable {
  fn put(self, edit out: [u8], at: Size) -> Size { put_number(edit out, at, self, false) }
}

u8 is Packable {
  fn most_bytes(self) -> Size { 1 }

  fn put(self, edit out: [u8], at: Size) -> Size {
    out[at] = self
    at + 1
  }
}

// UTF-8 has no byte of 255. So each byte can go up by one, which leaves 0 to mark the end.
Text is Packable {
  fn most_bytes(self) -> Size { @size + 1 }

  fn put(self, edit out: [u8], at: Size) -> Size { put_text(edit out, at, self) }
}

inline fn put_text(edit out: [u8], at: Size, text: Str) -> Size {
  claim at < result <= out.size and out[..at] == (old out)[..at]
  claim is_text(out[at..result], text.bytes)

  proof has_no_255(text.bytes)
  var offset = 0
  while offset < text.size {
    invariant offset >= 0 and (at + offset <= out.size or offset == 0)
    invariant every n in 0..offset { out[at + n] == byte_at(text.bytes, n) + 1 }

    out.store_be64(at + offset, each_byte_plus_one(word_at(text.bytes, offset)))
    offset += 8
  }

  out[at + text.size] = 0
  at + text.size + 1
}

inline fn each_byte_plus_one(word: u64) -> u64 {
  claim if every n in 0..8 { byte_of(word, n) < 255 } {
    every n in 0..8 { byte_of(result, n) == byte_of(word, n) + 1 }
  } by bits

  word + 0x0101_0101_0101_0101
}

// A 1 goes before each item, and a 0 after the last.
List<T: Packable> is Packable {
  fn can_pack() -> Bool { T.can_pack() }
  fn most_bytes(self) -> Size { @sum(item => 1 + Packable.most_bytes(item)) + 1 }

  fn put(self, edit out: [u8], at: Size) -> Size {
    var end = at
    for item in self {
      out[end] = 1
      end = Packable.put(item, edit out, end + 1)
    }

    out[end] = 0
    end + 1
  }
}

type_parts.Array<T: Packable, n> is Packable {
  fn can_pack() -> Bool { T.can_pack() }
  fn most_bytes(self) -> Size { @sum(item => Packable.most_bytes(item)) }

  fn put(self, edit out: [u8], at: Size) -> Size {
    var end = at
    for item in self { end = Packable.put(item, edit out, end) }
    end
  }
}

every tuple type is Packable {
  fn can_pack() -> Bool {
    for _<Part> in Self {
      if not Part.can_pack() { return false }
    }

    true
  }

  fn most_bytes(self) -> Size {
    var total = 0
    for part in Self { total += Packable.most_bytes(self[part]) }
    total
  }

  fn put(self, edit out: [u8], at: Size) -> Size {
    var end = at
    for part in Self { end = Packable.put(self[part], edit out, end) }
    end
  }
}

// Records and distinct types stay here. A block that went through their parts would refuse any
// that the caller's module can't name, and such a caller would no longer compile.
every other type is Packable {
  fn can_pack() -> Bool { false }

  fn put(self, edit _out: [u8], _at: Size) -> Size {
    panic("only types that can be packed have a Packer")
  }
}
