// Packed entries whose keys are end to end in one list of bytes.

import ./words { put_bytes }

// An entry, whose key runs from `start` up to `end`.
pub data Span { start: Size, end: Size, slot: u32 }

// The entries are in the order of `spans`, which needn't be the order of their keys in `bytes`.
pub data Run { bytes: List<u8> = [], spans: List<Span> = [] }

pub fn Run.size(self) -> Size { @spans.size }

pub inline fn Run.key(self, at: Int) -> [u8] { @bytes[@spans[at].start..@spans[at].end] }

pub inline fn Run.slot(self, at: Int) -> u32 { @spans[at].slot }

pub fn Run.insert(edit self, at: Int, key: [u8], slot: u32) {
  start = @bytes.size
  put_bytes(edit @bytes, key)
  @spans.insert(at, Span { start, end: @bytes.size, slot })
}

pub fn Run.push(edit self, key: [u8], slot: u32) { @insert(@size(), key, slot) }

pub fn Run.extend(edit self, more: Run) {
  claim @size() == (old self).size() + more.size()

  offset = @bytes.size
  @bytes.extend(more.bytes)
  for span in more.spans {
    @spans.push(Span { start: offset + span.start, end: offset + span.end, slot: span.slot })
  }
}
