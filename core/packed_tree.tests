import random
import ./keys { PlainEntry, plain, random_entries, random_entry, run_of }
import ./tree { Entry, Tree }

fn PackedTree.entries(self) -> List<PlainEntry> {
  var all = List<PlainEntry>()
  @each((key, slot) => all.push(Entry { key: copy key, slot }))
  all
}

// Sometimes the route is wrong, as it may be if the tree has changed since.
fn PackedTree.target_for(self, entry: PlainEntry, edit rng: random.Rng) -> Target {
  var target = @aim(entry.key, entry.slot)
  @narrow(edit target)
  @fetch(target)
  if rng.chance(0.4) {
    target.route.turns[rng.below(target.route.size)] = u16(rng.below(5))
  }

  target
}

fn level_of(entries: [PlainEntry], lead: [u8], width: Width) -> Level {
  run = run_of(entries)
  Level.of_leaves(entries.size, width, (start, end) => Strip.of(run, start, end, lead))
}

// Checks that no node is too wide and that all leaves are at one depth, and returns that depth.
fn Branch.checked_depth(self, width: Width) -> Int {
  expect @size() <= width
  depths = match @children {
    :leaves(leaves) => {
      expect leaves.all(leaf => leaf.size <= width)
      leaves.map(_ => 1)
    }
    :branches(branches) => branches.map(child => child.checked_depth(width))
  }

  expect depths.size == @size() and depths.min() == depths.max()
  depths[0] + 1
}

test "a tree holds what it was loaded with, in any number of parts" {
  entries = List.filled_by(each(0..70), i => Entry { key: [9, u8(1 + i / 3)].list(), slot: u32(i) })
  var level = Level.new(4)
  for part in entries.chunks(each(1, 7, 70)) {
    rests = part.map(entry => Entry { key: copy entry.key[1..], slot: entry.slot })
    level.append(level_of(rests, [9], 4))
  }

  tree = level.into_tree()
  expect tree.entries() == entries
  expect tree.root.checked_depth(4) <= 8
}

test "a packed tree agrees with a plain one as it grows and then empties" (seed: u64, style: u8) {
  var rng = random.new(seed), model = random_entries(edit rng, style, rng.below(30))
  width: Width = [4, 9][rng.below(2)]
  var plain_tree = Tree.of_sorted(model, width), step = 0
  var tree = level_of(model, [], width).into_tree()
  while step < 50 or not model.is_empty() {
    entry = random_entry(edit rng, style)
    if model.is_empty() or rng.chance(if step < 50 { 0.8 } else { 0.1 }) {
      if not model.has(entry) {
        tree.add(tree.target_for(entry, edit rng))
        plain_tree.add(entry)
        model.push(entry)
      }
    } else {
      gone = model.swap_remove(rng.below(model.size))
      tree.remove(tree.target_for(gone, edit rng))
      plain_tree.remove(gone)
    }

    low = random_entry(edit rng, style)
    limit = rng.below(12)
    expect tree.slot_with(tree.target_for(low, edit rng)) == plain_tree.slot_with(low.key)
    expect tree.slots_in(low.key, low.slot, entry.key, limit)
      == plain_tree.slots_in(low.key, low.slot, entry.key, limit)
    expect tree.slots_in(low.key, 0, none, limit) == plain_tree.slots_in(low.key, 0, none, limit)
    if step % 8 == 0 { expect tree.entries() == model.sorted() }
    _ = tree.root.checked_depth(width)
    step += 1
  }

  expect tree.root.checked_depth(width) == 2 and tree.root.size() == 1
}

fn numbered_entries(count: Size) -> List<PlainEntry> {
  List.filled_by(count, n => Entry { key: [u8(1 + n)].list(), slot: u32(n) })
}

// A wrong route gives the right answers too, but only after a second search.
test "a route leads to its entry's leaf, at any depth" {
  entries = numbered_entries(200)
  var tree = level_of(entries, [], 8).into_tree()
  expect tree.root.checked_depth(8) == 4
  entry = entries[7 * each(0..28)]
  var target = tree.aim(entry.key, entry.slot)
  tree.narrow(edit target)
  expect tree.root.leaf_on(target.route, 0) is some(leaf) and plain(leaf.entries()).has(entry)
  var root = take tree.root
  expect root.edit_leaf_on(target, 0, :remove, 8)
}

fn goes_past(leaf: Strip, high: List<u8>?, limit: Size) -> Bool {
  var slots = List<u32>()
  add_slots(edit slots, leaf, 1, high, limit)
}

// Reading on would give the same answer, but only after a walk through the rest of the index.
test "a query reads no further than its limit or its last key" {
  leaf = Strip.of(run_of(numbered_entries(4)), 0, 4)
  expect goes_past(leaf, none, 4) and not goes_past(leaf, none, 3)
  expect goes_past(leaf, [u8(4)].list(), 99) and not goes_past(leaf, [u8(3)].list(), 99)
}
