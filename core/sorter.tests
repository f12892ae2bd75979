import random
import ./keys { PlainEntry, random_entry }
import ./tree { Entry }

// Sorts keys whose slots are their positions, in stretches of this many.
fn expect_plain_order(keys: [List<u8>], take sample: List<List<u8>>, stretch: Int) {
  var sorter = Sorter.new(sample)
  for start in 0..keys.size by stretch {
    sorter.add_stretch(
      start,
      min(start + stretch, keys.size),
      (low, high, splitters, edit lane) => {
        for slot in low..high {
          lane.add(splitters, u32(slot), (edit out, at) => {
            out.truncate(at)
            out.extend(keys[slot])
            out.size
          })
        }
      },
    )
  }

  (tree, repeats) = sorter.into_tree(8)
  var found = List<PlainEntry>()
  tree.each((key, slot) => found.push(Entry { key: copy key, slot }))
  expect found == List.filled_by(keys.size, n => Entry { key: keys[n], slot: u32(n) }).sorted()
  expect repeats == keys.size - Set.of(keys).size
  for entry in found.first_items(50) {
    expect tree.slots_in(entry.key, entry.slot, none, 1) == [entry.slot]
  }
}

test "entries come out as a plain sort has them, whatever the sample" (seed: u64, style: u8) {
  var rng = random.new(seed)
  keys = List.filled_by(rng.below(60), _ => random_entry(edit rng, style).key)
  sample_style = if rng.chance(0.8) { style } else { u8(rng.below(256)) }
  sample = List.filled_by(rng.below(50), _ => random_entry(edit rng, sample_style).key)
  expect_plain_order(keys, sample, rng.between(1, 60))
}

test "a long stretch is divided among lanes" {
  var rng = random.new(1)
  keys = List.filled_by(2 * shortest_lane + 5, _ => random_entry(edit rng, 32).key)
  expect_plain_order(keys, copy keys[..100], 2 * shortest_lane + 1)
}

test "a key may be the greatest that a word can hold" {
  keys = [7, 8, 9].map(size => List.filled(size, u8(255))) + [[1].map(u8)]
  expect_plain_order(keys, keys.repeat(each(0, 1, 6)), 4)
}

test "keys may be of any size, such as the first whose header is longer" {
  keys = List.filled_by(300, size => List.filled(size, u8(1 + size % 7)))
  expect_plain_order(keys + keys, keys.repeat(each(0, 1)), 250)
}
