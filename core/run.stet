// Packed entries, end to end in a list of bytes. Each is a slot, the size of a key, and the key.

import hint
import ./words { put_bytes }

// In place of a size, this says that the size is in the next eight bytes.
const long_key = 255

// `end` is where the next entry starts.
pub data Packed { key: [u8], slot: u32, end: Int }

pub inline fn put_entry(edit out: List<u8>, key: [u8], slot: u32) {
  out.put_le32(slot)
  out.push(u8(min(key.size, long_key)))
  if key.size >= long_key { out.put_le64(u64(key.size)) }
  put_bytes(edit out, key)
}

pub inline fn entry_at(bytes: [u8], at: Int) -> Packed {
  header = bytes[at..at + 5]
  var start = at + 5, size = Int(header[4])
  if size == long_key {
    hint.cold_path()
    size = Int(bytes.load_le64(start))
    start += 8
  }

  Packed { key: bytes[start..start + size], slot: header.load_le32(0), end: start + size }
}

// The entries are in the order of `starts`, which needn't be the order that they're stored in.
pub data Run { bytes: List<u8> = [], starts: List<Int> = [] }

pub fn Run.size(self) -> Size { @starts.size }

pub inline fn Run.at(self, at: Int) -> Packed { entry_at(@bytes, @starts[at]) }

pub fn Run.insert(edit self, at: Int, key: [u8], slot: u32) {
  @starts.insert(at, @bytes.size)
  put_entry(edit @bytes, key, slot)
}

pub fn Run.push(edit self, key: [u8], slot: u32) {
  @starts.push(@bytes.size)
  put_entry(edit @bytes, key, slot)
}

pub fn Run.extend(edit self, more: Run) {
  for start in more.starts { @starts.push(@bytes.size + start) }
  @bytes.extend(more.bytes)
}
