import random
import ./keys { random_entry }

// A key in too low a bucket may still be sorted rightly, but then one core does all of the work.
test "a key's bucket is how many splitters are at most it" (seed: u64, style: u8) {
  var rng = random.new(seed), block = Block {}
  splitters = Splitters.of(List.filled_by(rng.below(120), _ => random_entry(edit rng, style).key))
  keys = List.filled_by(20, _ => random_entry(edit rng, style).key) + splitters.keys
  for at, key in keys {
    block.bytes.extend(key)
    block.bounds[at + 1] = block.bytes.size
  }

  block.size = keys.size
  buckets = splitters.buckets_of(block)
  for at, key in keys {
    expect buckets[at] == splitters.keys.count(splitter => splitter <= key)
    expect key.starts_with(splitters.lead_of(buckets[at]))
  }
}

test "a sample of different keys gives a splitter for every six" {
  expect Splitters.of(List.filled_by(18, n => [u8(18 - n)].list())).keys == [[4], [10], [16]]
}

test sample_size {
  0         => 0
  11_999    => 0
  12_000    => 6
  3_000_000 => 1_500
  1 << 32   => 6_138
}
