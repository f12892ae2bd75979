// Turns keys into bytes that sort as the keys do. An index can then sort and compare them as
// numbers, and store just the bytes in which its neighbors differ.

import type_parts
import ./words { word_at }

// Every type meets this trait, but only some can be packed: integers up to 64 bits, Decimals,
// times, Bool, Char and Text, and the tuples, lists and arrays that are made of those.
//
// No value's bytes are the start of another's of the same type, so parts can be joined.
pub trait Packable reads {
  can_pack() -> Bool uses nothing { true }
  put(self, edit out: List<u8>) uses nothing
}

// Packs keys for code that doesn't ask for the trait, as the package's public functions can't.
pub type Packer<K> { put: fn(K, edit List<u8>) }

pub fn Packer.of_type<K: Packable>() -> Packer<K>? {
  if K.can_pack() { Packer { put: put_key<K> } } else { none }
}

// Replaces `out` with the key's bytes.
pub inline fn Packer.pack_into(self, key: K, edit out: List<u8>) {
  out.clear()
  @put(key, edit out)
}

pub fn Packer.pack(self, key: K) -> List<u8> {
  var out = List<u8>()
  out.reserve(32)
  @put(key, edit out)
  out
}

// Zeros at the end tell no two keys apart, and words.stet relies on there being none.
fn put_key<K: Packable>(key: K, edit out: List<u8>) {
  Packable.put(key, edit out)
  while out.last() == 0 { out.pop() }
}

// The first byte gives the sign and the size, and the number's own bytes follow.
inline fn put_number(edit out: List<u8>, bits: u64, is_negative: Bool) {
  size = (Int((if is_negative { ~bits } else { bits }).bit_width()) + 7) / 8
  out.push(u8(if is_negative { 0x7f - size } else { 0x80 + size }))
  if size > 0 {
    end = out.size + size
    out.put_be64(bits <<% (64 - 8 * size))
    out.truncate(end)
  }
}

inline fn put_int(edit out: List<u8>, n: Int) { put_number(edit out, u64.wrap(n), n < 0) }

Int is Packable {
  fn put(self, edit out: List<u8>) { put_int(edit out, self) }
}

i32 is Packable {
  fn put(self, edit out: List<u8>) { put_int(edit out, self) }
}

i16 is Packable {
  fn put(self, edit out: List<u8>) { put_int(edit out, self) }
}

i8 is Packable {
  fn put(self, edit out: List<u8>) { put_int(edit out, self) }
}

u64 is Packable {
  fn put(self, edit out: List<u8>) { put_number(edit out, self, false) }
}

u32 is Packable {
  fn put(self, edit out: List<u8>) { out.put_be32(self) }
}

u16 is Packable {
  fn put(self, edit out: List<u8>) { out.put_be16(self) }
}

u8 is Packable {
  fn put(self, edit out: List<u8>) { out.push(self) }
}

Bool is Packable {
  fn put(self, edit out: List<u8>) { out.push(u8(Int(self))) }
}

Char is Packable {
  fn put(self, edit out: List<u8>) { put_int(edit out, Int(self)) }
}

Moment is Packable {
  fn put(self, edit out: List<u8>) { put_int(edit out, @micros()) }
}

Duration is Packable {
  fn put(self, edit out: List<u8>) { put_int(edit out, @micros()) }
}

every Decimal is Packable {
  fn put(self, edit out: List<u8>) { put_int(edit out, @units) }
}

// UTF-8 has no byte of 255. So each byte can go up by one, which leaves 0 to mark the end.
Text is Packable {
  fn put(self, edit out: List<u8>) {
    end = out.size + @size
    for at in 0..@size by 8 { out.put_be64(word_at(@bytes, at) + 0x0101_0101_0101_0101) }
    out.truncate(end)
    out.push(0)
  }
}

List<T: Packable> is Packable {
  fn can_pack() -> Bool { T.can_pack() }

  fn put(self, edit out: List<u8>) {
    for item in self {
      out.push(1)
      Packable.put(item, edit out)
    }

    out.push(0)
  }
}

type_parts.Array<T: Packable, n> is Packable {
  fn can_pack() -> Bool { T.can_pack() }

  fn put(self, edit out: List<u8>) {
    for item in self { Packable.put(item, edit out) }
  }
}

every tuple type is Packable {
  fn can_pack() -> Bool {
    for _<Part> in Self {
      if not Part.can_pack() { return false }
    }

    true
  }

  fn put(self, edit out: List<u8>) {
    for part in Self { Packable.put(self[part], edit out) }
  }
}

// Records and distinct types stay here. A block that went through their parts would refuse any
// that the caller's module can't name, and such a caller would no longer compile.
every other type is Packable {
  fn can_pack() -> Bool { false }
  fn put(self, edit _out: List<u8>) { panic("only types that can be packed have a Packer") }
}
