// An index's entries, in a B+ tree of packed keys. tree.stet is the plain version.

import ./run { Run }
import ./strip { Strip }
import ./tree { Width }

// The most entries in a leaf, and the most children of a branch. A tree is loaded half as full,
// which wastes nothing, since a node has room only for what it holds.
pub const default_width = 256

const past_every_slot = 1 << 32

pub type PackedTree { root: Node, width: Width }

type Node = leaf(Strip) | branch(Box<Branch>)

// Nothing in children[i] is greater than fence i, and everything in children[i + 1] is.
type Branch { fences: Strip, children: List<Node> }

// Part of a tree that's being loaded: nodes of one height, in order, and the last entry of each.
pub type Level { nodes: List<Node> = [], lasts: Run = Run {}, width: Width }

pub fn Level.new(width: Width) -> Level { Level { width } }

// Returns the lowest branches over this many sorted entries. `leaf_of` gives the entries from one
// position up to another.
pub inline fn Level.of_leaves(total: Size, width: Width, leaf_of: fn(Int, Int) -> Strip) -> Level {
  var leaves = Level.new(width), last_key = List<u8>()
  count = total.ceil_div(width / 2)
  for n in 0..count {
    leaf = leaf_of(n * total / count, (n + 1) * total / count)
    leaf.key_into(leaf.size - 1, edit last_key)
    leaves.lasts.push(last_key, leaf.slot_at(leaf.size - 1))
    leaves.nodes.push(:leaf(leaf))
  }

  leaves.parents()
}

// Everything in `later` must be greater than everything in this level.
pub fn Level.append(edit self, take later: Level) {
  @lasts.extend(later.lasts)
  @nodes.append(take later.nodes)
}

pub fn Level.into_tree(take self) -> PackedTree {
  var top = self
  while top.nodes.size > 1 { top = top.parents() }
  var tree = PackedTree {
    root: top.nodes.pop() else :leaf(Strip.of(Run {}, 0, 0)),
    width: top.width,
  }

  tree.lower_root()
  tree
}

fn Level.parents(take self) -> Level {
  var parents = Level.new(@width), children = List<Node>(), start = 0
  total = @nodes.size
  count = if total <= @width { 1 } else { total.ceil_div(@width / 2) }
  for at, node in take @nodes {
    children.push(node)
    if at + 1 == (parents.nodes.size + 1) * total / count {
      fences = Strip.of(@lasts, start, at)
      children.shrink_to_fit()
      parents.nodes.push(:branch(Box.of(Branch { fences, children: children.take() })))
      parents.lasts.push(@lasts.key(at), @lasts.slot(at))
      start = at + 1
    }
  }

  parents
}

// The entry must not be in the tree.
pub fn PackedTree.add(edit self, key: [u8], slot: u32) {
  @root.add(key, slot, @width)
  if @root.size() > @width {
    var top = Branch { fences: Strip.of(Run {}, 0, 0), children: [] }
    top.children.push(replace(edit @root, :leaf(top.fences)))
    top.split_child(0)
    @root = :branch(Box.of(top))
  }
}

// The entry must be in the tree.
pub fn PackedTree.remove(edit self, key: [u8], slot: u32) {
  @root.remove(key, slot, @width)
  @lower_root()
}

// Starts to fetch the leaf that has this entry's place.
pub fn PackedTree.prefetch(self, key: [u8], slot: u32) { @root.prefetch(key, slot) }

// Returns the slots of at most `limit` entries, from the key `low` in `low_slot` to the key `high`.
pub fn PackedTree.slots_in(self, low: [u8], low_slot: Size, high: [u8]?, limit: Size) -> List<u32> {
  var slots = List<u32>()
  _ = @root.walk(low, low_slot, (leaf, start) => {
    end = if high is some(key) { leaf.position(key, past_every_slot) } else { Int(leaf.size) }
    count = (end - start).clamp(0, limit - slots.size)
    slots.reserve(count)
    for at in start..start + count { slots.push(leaf.slot_at(at)) }
    end == leaf.size and slots.size < limit
  })

  slots
}

// Returns the first slot that has this key.
pub fn PackedTree.slot_with(self, key: [u8]) -> u32? {
  var found: u32? = none
  _ = @root.walk(key, 0, (leaf, start) => {
    if start < leaf.size and leaf.has_key_at(start, key) { found = leaf.slot_at(start) }
    start == leaf.size
  })

  found
}

// Visits every entry's key and slot, in order.
pub fn PackedTree.each(self, visit: fn([u8], u32)) {
  var key = List<u8>()
  _ = @root.walk([], 0, (leaf, _) => {
    for at in 0..leaf.size {
      leaf.key_into(at, edit key)
      visit(key, leaf.slot_at(at))
    }

    true
  })
}

fn PackedTree.lower_root(edit self) {
  while edit @root is :branch(top) and top.children.size == 1 { @root = top.children.remove(0) }
}

inline fn search(strip: Strip, key: [u8], slot: Size) -> Int {
  strip.prefetch()
  strip.position(key, slot)
}

fn Node.size(self) -> Size {
  match self {
    :leaf(entries) => entries.size
    :branch(branch) => branch.children.size
  }
}

// This may leave the node one over its width, for its parent to split.
fn Node.add(edit self, key: [u8], slot: u32, width: Width) {
  match edit self {
    :leaf(entries) => entries.insert(search(entries, key, slot), key, slot)
    :branch(branch) => {
      at = search(branch.fences, key, slot)
      branch.children[at].add(key, slot, width)
      if branch.children[at].size() > width { branch.split_child(at) }
    }
  }
}

fn Node.remove(edit self, key: [u8], slot: u32, width: Width) {
  match edit self {
    :leaf(entries) => {
      at = search(entries, key, slot)
      if at == entries.size or entries.slot_at(at) != slot or not entries.has_key_at(at, key) {
        panic("the index has lost an entry")
      }

      entries.remove(at)
    }
    :branch(branch) => {
      at = search(branch.fences, key, slot)
      branch.children[at].remove(key, slot, width)
      if branch.children[at].size() <= width / 4 and branch.children.size > 1 {
        branch.merge_children(max(at - 1, 0), width)
      }
    }
  }
}

fn Node.prefetch(self, key: [u8], slot: u32) {
  match self {
    :leaf(entries) => entries.prefetch()
    :branch(branch) => branch.children[search(branch.fences, key, slot)].prefetch(key, slot)
  }
}

// Visits each leaf from the one that has this entry's place, with the position to start at there.
// Returns false once `visit` has.
fn Node.walk(self, key: [u8], slot: Size, visit: fn(Strip, Int) -> Bool) -> Bool {
  match self {
    :leaf(entries) => visit(entries, search(entries, key, slot))
    :branch(branch) => {
      for child in branch.children[search(branch.fences, key, slot)..] {
        if not child.walk(key, slot, visit) { return false }
      }

      true
    }
  }
}

// Moves the upper half of a child to a new one beside it.
fn Branch.split_child(edit self, at: Size) {
  half = @children[at].size() / 2
  (entries, upper) = match edit @children[at] {
    :leaf(lower) => {
      all = lower.entries()
      lower = Strip.of(all, 0, half)
      moved = Strip.of(all, half, all.size())
      (all, Node.leaf(moved))
    }
    :branch(lower) => {
      all = lower.fences.entries()
      lower.fences = Strip.of(all, 0, half - 1)
      fences = Strip.of(all, half, all.size())
      (all, Node.branch(Box.of(Branch { fences, children: lower.children.split_off(half) })))
    }
  }

  @fences.insert(at, entries.key(half - 1), entries.slot(half - 1))
  @children.insert(at + 1, upper)
}

// Joins a child with the next one, and divides them evenly if they don't fit in one node.
fn Branch.merge_children(edit self, at: Size, width: Width) {
  match take @children.remove(at + 1) {
    :leaf(upper) => {
      :leaf(lower) = edit @children[at] else panic("all leaves are at one depth")
      var entries = lower.entries()
      entries.extend(upper.entries())
      lower = Strip.of(entries, 0, entries.size())
    }
    :branch(upper) => {
      :branch(lower) = edit @children[at] else panic("all leaves are at one depth")
      var fences = lower.fences.entries(), key = List<u8>()
      @fences.key_into(at, edit key)
      fences.push(key, @fences.slot_at(at))
      fences.extend(upper.fences.entries())
      lower.fences = Strip.of(fences, 0, fences.size())
      lower.children.append(take upper.children)
    }
  }

  @fences.remove(at)
  if @children[at].size() > width { @split_child(at) }
}
