// Packed keys for tests.

import random { Rng }
import ./run { Run }
import ./tree { Entry }

pub type PlainEntry = Entry<List<u8>>

// Makes keys that often share a start or are equal, with zeros inside them. `style` picks how long
// they are, from those that fit in a word to those that need tails.
pub fn random_entry(edit rng: Rng, style: u8) -> PlainEntry {
  var key = List.filled([0, 1, 7, 9, 300][style % 5], u8(7))
  if rng.chance(0.05) { key.truncate(rng.below(key.size + 1)) }
  if rng.chance([0.0, 0.1, 0.9][style / 5 % 3]) {
    key.grow_by(rng.between(4, 40), u8(rng.below(2)))
  }

  for _ in 0..rng.below([2, 4, 11][style / 15 % 3]) { key.push([u8(0), 1, 7, 255][rng.below(4)]) }
  while key.last() == 0 { key.pop() }
  slot_bits = if rng.chance(0.1) { rng.between(1, 32) } else { 8 }
  Entry { key, slot: u32(rng.below(1 << slot_bits)) }
}

// They're all different, and in order.
pub fn random_entries(edit rng: Rng, style: u8, most: Size) -> List<PlainEntry> {
  var entries = List.filled_by(most, _ => random_entry(edit rng, style)).sorted()
  entries.dedup()
  entries
}

pub fn run_of(entries: [PlainEntry]) -> Run {
  var run = Run {}
  for entry in entries { run.push(entry.key, entry.slot) }
  run
}

pub fn plain(run: Run) -> List<PlainEntry> {
  List.filled_by(run.size(), at => Entry { key: copy run.key(at), slot: run.slot(at) })
}
