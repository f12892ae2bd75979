import random
import ./keys { plain, random_entries, random_entry, run_of }
import ./tree { Entry }

test "a strip agrees with a sorted list" (seed: u64, style: u8) {
  var rng = random.new(seed), model = random_entries(edit rng, style, rng.below(10))
  var strip = Strip.of(run_of(model), 0, model.size)
  for _ in 0..16 {
    entry = random_entry(edit rng, style)
    at = model.count(other => other < entry)
    expect strip.position(entry.key, entry.slot) == at
    expect strip.position(entry.key, 1 << 32) == model.count(other => other.key <= entry.key)
    for n, other in model {
      expect strip.has_key_at(n, entry.key) == (other.key == entry.key)
    }

    if not model.is_empty() and rng.chance(0.4) {
      gone = rng.below(model.size)
      expect strip.position(model[gone].key, model[gone].slot) == gone
      strip.remove(gone)
      model.remove(gone)
    } else if not model.has(entry) {
      strip.insert(at, entry.key, entry.slot)
      model.insert(at, entry)
    }

    expect plain(strip.entries()) == model
  }
}

test "a strip stores what its keys share only once" {
  strip =
    Strip.of(run_of([Entry { key: [5, 1], slot: 1 }, Entry { key: [5, 2], slot: 256 }]), 0, 2, [9])
  expect strip.bytes[..strip.bytes.size - margin] == [9, 5, 1, 0, 1, 2, 1, 0]
}

test "keys may share more than a prefix can hold" {
  entries = [1, 2].map(last => Entry { key: List.filled(70_000, u8(7)) + [u8(last)], slot: 0 })
  strip = Strip.of(run_of(entries), 0, 2)
  expect plain(strip.entries()) == entries and strip.position(entries[1].key, 0) == 1
}
