import random

fn entry(key: Int, slot: Int) -> Entry<Int> { Entry { key, slot: u32(slot) } }

// Checks that no node is too wide and that all leaves are at one depth, and returns that depth.
fn Node.checked_depth(self, width: Width) -> Int {
  expect @size() <= width
  :branch(branch) = self else return 1
  expect branch.fences.size == branch.children.size - 1
  depths = branch.children.map(child => child.checked_depth(width))
  expect depths.min() == depths.max()
  depths[0] + 1
}

test "a tree holds what it was loaded with" {
  entries = List.filled_by(each(0..90), i => entry(i / 3, i))
  tree = Tree.of_sorted(entries, 4)
  expect tree.entries().map(found => copy found) == entries
  expect tree.root.checked_depth(4) <= 5
}

test "a tree agrees with a sorted list as it grows and then empties" (seed: u64, loaded: u8) {
  width: Width = each(4, 9)
  var rng = random.new(seed), model = List.filled_by(loaded / 4, i => entry(i / 2, i))
  var tree = Tree.of_sorted(model, width), step = 0
  while step < 120 or not model.is_empty() {
    if model.is_empty() or rng.chance(if step < 120 { 0.8 } else { 0.1 }) {
      added = entry(rng.below(40), 100 + step)
      tree.add(added)
      model.insert(model.count(other => other < added), added)
    } else {
      tree.remove(model.remove(rng.below(model.size)))
    }

    key = rng.below(42) - 1
    expect tree.slot_with(key) == model.first_where(other => other.key == key)?.slot
    expect tree.entries().map(found => copy found) == model
    _ = tree.root.checked_depth(width)
    step += 1
  }

  expect tree.root.checked_depth(width) == 1
}

test "a walk starts after the skipped entries, and stops when it's told to" {
  tree = Tree.of_sorted(List.filled_by(50, i => entry(i, i)), 4)
  from = each(0..45)
  var keys = List<Int>()
  _ = tree.root.walk(
    found => found.key < from,
    found => {
      keys.push(found.key)
      keys.size < 5
    },
  )

  expect keys == List.filled_by(5, i => from + i)
}
