// A packed index's entries, in a B+ tree of their keys' bytes. A plain index has tree.stet.

import ./run { Run }
import ./strip { Strip }
import ./tree { Width }

// The most entries in a leaf, and the most children of a branch. A tree is loaded half as full,
// which wastes nothing, since a node has room only for what it holds.
pub const default_width = 256

const past_every_slot = 1 << 32

pub type PackedTree { root: Branch, width: Width, pub readonly size: Size }
  // No split or merge loses an entry, or makes one up.
  claim @size == @root.children.total()

// Nothing in child i is greater than fence i, and everything in child i + 1 is.
type Branch { fences: Strip, children: Children }

type Children = leaves(List<Strip>) | branches(List<Branch>)

// How many entries are in all the leaves.
spec fn Children.total(self) -> Int {
  match self {
    :leaves(leaves) => leaves.sum(leaf => Int(leaf.size))
    :branches(branches) => branches.sum(branch => branch.children.total())
  }
}

// Part of a tree that's being loaded: branches of one height, in order, and each one's last entry.
pub type Level { branches: List<Branch> = [], lasts: Run = Run {}, width: Width }

pub fn Level.new(width: Width) -> Level { Level { width } }

// Returns the lowest branches over this many sorted entries. `leaf_of` gives the entries from one
// position up to another.
pub inline fn Level.of_leaves(total: Size, width: Width, leaf_of: fn(Int, Int) -> Strip) -> Level {
  var lasts = Run {}, last_key = List<u8>()
  count = total.ceil_div(width / 2)
  leaves = List.filled_by(count, n => {
    leaf = leaf_of(n * total / count, (n + 1) * total / count)
    leaf.key_into(leaf.size - 1, edit last_key)
    lasts.push(last_key, leaf.slot_at(leaf.size - 1))
    leaf
  })

  level_over(leaves, lasts, width, (take children) => :leaves(children))
}

// Everything in `later` must be greater than everything in this level.
pub fn Level.append(edit self, take later: Level) {
  @lasts.extend(later.lasts)
  @branches.append(take later.branches)
}

pub fn Level.into_tree(take self) -> PackedTree {
  var top = self
  while top.branches.size > 1 {
    top = level_over(
      take top.branches,
      top.lasts,
      top.width,
      (take children) => :branches(children),
    )
  }

  root = top.branches.pop() else Branch.over(:leaves([Strip.empty()]))
  PackedTree { size: root.count_entries(), root, width: top.width }
}

fn Branch.count_entries(self) -> Int {
  claim result == @children.total()

  var count = 0
  match @children {
    :leaves(leaves) => for leaf in leaves { count += leaf.size }
    :branches(branches) => for branch in branches { count += branch.count_entries() }
  }

  count
}

fn level_over<Node>(
  take nodes: List<Node>,
  lasts: Run,
  width: Width,
  children_of: fn(take List<Node>) -> Children,
) -> Level {
  var level = Level.new(width), children = List<Node>(), start = 0
  total = nodes.size
  count = if total <= width { 1 } else { total.ceil_div(width / 2) }
  for at, node in take nodes {
    children.push(node)
    if at + 1 == (level.branches.size + 1) * total / count {
      children.shrink_to_fit()
      fences = Strip.of(lasts, start, at)
      level.branches.push(Branch { fences, children: children_of(children.take()) })
      level.lasts.push(lasts.key(at), lasts.slot(at))
      start = at + 1
    }
  }

  level
}

// An entry, and a guess at the way to its leaf.
//
// A search misses the cache three times in turn: at the lowest fences, at the leaf's place in its
// branch, and in the leaf. `aim`, `narrow` and `fetch` each start one of those, so taking several
// targets through each in turn overlaps their misses. The route then saves a second search. It's
// checked when it's used, since the tree may have changed.
pub type Target { key: List<u8>, slot: u32, route: Route = Route {} }

// Which child to take at each of the first few levels.
type Route { turns: [u16; 6] = [0; 6], size: Size = 0 }

pub fn PackedTree.aim(self, take key: List<u8>, slot: u32) -> Target {
  var target = Target { key, slot }
  @root.aim(edit target)
  target
}

pub fn PackedTree.narrow(self, edit target: Target) {
  branch = @root.follow(target.route, 0) else return
  :leaves(leaves) = branch.children else return
  at = branch.fences.position(target.key, target.slot)
  leaves.prefetch(at)
  target.route.push(at)
}

pub fn PackedTree.fetch(self, target: Target) {
  if @root.leaf_on(target.route, 0) is some(leaf) { leaf.prefetch() }
}

// The entry must not be in the tree.
pub fn PackedTree.add(edit self, target: Target) {
  claim @size == old @size + 1

  (key, slot, width) = (target.key[..], target.slot, @width)
  @size += 1
  if @root.edit_leaf_on(target, 0, :add, width) { return }
  @root.add(key, slot, width)
  if @root.size() > width {
    below = replace(edit @root, Branch.over(:leaves([])))
    @root.children = :branches([below])
    @root.split_child(0)
  }
}

// The entry must be in the tree.
pub fn PackedTree.remove(edit self, target: Target) {
  claim @size == old @size - 1

  @size -= 1
  if @root.edit_leaf_on(target, 0, :remove, @width) { return }
  @root.remove(target.key, target.slot, @width)
  while edit @root.children is :branches(below) and below.size == 1 { @root = below.remove(0) }
}

// Returns the slots of at most `limit` entries, from the key `low` in `low_slot` to the key `high`.
pub fn PackedTree.slots_in(self, low: [u8], low_slot: Size, high: [u8]?, limit: Size) -> List<u32> {
  var slots = List<u32>()
  _ = @root.walk(low, low_slot, (leaf, start) => add_slots(edit slots, leaf, start, high, limit))
  slots
}

// Adds a leaf's slots from `start` on. Returns whether the next leaf may have more that are wanted.
inline fn add_slots(
  edit slots: List<u32>,
  leaf: Strip,
  start: Int,
  high: [u8]?,
  limit: Size,
) -> Bool {
  end = if high is some(key) { leaf.position(key, past_every_slot) } else { Int(leaf.size) }
  count = (end - start).clamp(0, limit - slots.size)
  slots.reserve(count)
  for at in start..start + count { slots.push(leaf.slot_at(at)) }
  end == leaf.size and slots.size < limit
}

// Returns the first slot that has the target's key.
pub fn PackedTree.slot_with(self, target: Target) -> u32? {
  key = target.key[..]
  if @root.leaf_on(target.route, 0) is some(leaf) {
    at = leaf.position(key, 0)
    if 0 < at < leaf.size {
      return if leaf.has_key_at(at, key) { leaf.slot_at(at) } else { none }
    }
  }

  var found: u32? = none
  _ = @root.walk(key, 0, (leaf, start) => {
    if start < leaf.size and leaf.has_key_at(start, key) { found = leaf.slot_at(start) }
    start == leaf.size
  })

  found
}

// Visits every entry's key and slot, in order.
pub fn PackedTree.each(self, visit: fn([u8], u32)) {
  var key = List<u8>()
  _ = @root.walk([], 0, (leaf, _) => {
    for at in 0..leaf.size {
      leaf.key_into(at, edit key)
      visit(key, leaf.slot_at(at))
    }

    true
  })
}

inline fn search(strip: Strip, key: [u8], slot: Size) -> Int {
  strip.prefetch()
  strip.position(key, slot)
}

// Returns a branch with one child.
fn Branch.over(take children: Children) -> Branch { Branch { fences: Strip.empty(), children } }

fn Branch.size(self) -> Size { Int(@fences.size) + 1 }

fn Branch.child_size(self, at: Int) -> Size {
  match @children {
    :leaves(leaves) => leaves[at].size
    :branches(branches) => branches[at].size()
  }
}

fn Route.push(edit self, at: Int) {
  if @size == @turns.size { return }
  @turns[@size] = u16(at)
  @size += 1
}

// Leaves the route at the lowest branch.
fn Branch.aim(self, edit target: Target) {
  :branches(branches) = @children else return @fences.prefetch()
  at = @fences.position(target.key, target.slot)
  target.route.push(at)
  branches[at].aim(edit target)
}

// These three take the turns from `depth` on, and give up if the route doesn't fit the tree.
fn Branch.follow(self, route: Route, depth: Size) -> read Branch? {
  if depth == route.size { return self }
  :branches(branches) = @children else return none
  (try branches.get(route.turns[depth])).follow(route, depth + 1)
}

fn Branch.leaf_on(self, route: Route, depth: Size) -> read Strip? {
  at = try route.turns.get(depth)
  match @children {
    :leaves(leaves) => leaves.get(at)
    :branches(branches) => (try branches.get(at)).leaf_on(route, depth + 1)
  }
}

fn Branch.edit_leaf_on(edit self, target: Target, depth: Size, kind: Edit, width: Width) -> Bool {
  claim @children.total() == (old @children).total() + if result { kind.growth } else { 0 }

  at = target.route.turns.get(depth) else return false
  match edit @children {
    :leaves(leaves) => at < leaves.size and edit_in_place(edit leaves[at], target, kind, width)
    :branches(branches) =>
      at < branches.size and branches[at].edit_leaf_on(target, depth + 1, kind, width)
  }
}

table Edit | growth: Int {
  add      | 1
  remove   | -1
}

// Gives up unless the entry surely belongs in this leaf, which then needs no split or merge.
inline fn edit_in_place(edit leaf: Strip, target: Target, kind: Edit, width: Width) -> Bool {
  claim leaf.size == old leaf.size + if result { kind.growth } else { 0 }

  if kind == :remove {
    return leaf.size > width / 4 + 1 and leaf.remove_entry(target.key, target.slot)
  }

  // An entry that's between two of a leaf's belongs in that leaf.
  at = leaf.position(target.key, target.slot)
  if not 0 < at < leaf.size < width { return false }
  leaf.insert(at, target.key, target.slot)
  true
}

// This may leave the branch one over its width, for its parent to split.
fn Branch.add(edit self, key: [u8], slot: u32, width: Width) {
  claim @children.total() == (old @children).total() + 1

  at = @fences.position(key, slot)
  match edit @children {
    :leaves(leaves) => leaves[at].insert(leaves[at].position(key, slot), key, slot)
    :branches(branches) => branches[at].add(key, slot, width)
  }

  if @child_size(at) > width { @split_child(at) }
}

fn Branch.remove(edit self, key: [u8], slot: u32, width: Width) {
  claim @children.total() == (old @children).total() - 1

  at = @fences.position(key, slot)
  match edit @children {
    :leaves(leaves) => if not leaves[at].remove_entry(key, slot) {
      panic("the index has lost an entry")
    }
    :branches(branches) => branches[at].remove(key, slot, width)
  }

  if @child_size(at) <= width / 4 and @size() > 1 { @merge_children(max(at - 1, 0), width) }
}

// Visits each leaf from the one that has this entry's place, with the position to start at there.
// Returns false once `visit` has.
fn Branch.walk(self, key: [u8], slot: Size, visit: fn(Strip, Int) -> Bool) -> Bool {
  first = search(@fences, key, slot)
  match @children {
    :leaves(leaves) => leaves[first..].all(leaf => visit(leaf, search(leaf, key, slot)))
    :branches(branches) => branches[first..].all(branch => branch.walk(key, slot, visit))
  }
}

// Moves the upper half of a child to a new one beside it.
fn Branch.split_child(edit self, at: Size) {
  claim @children.total() == (old @children).total()

  half = @child_size(at) / 2
  entries = match edit @children {
    :leaves(leaves) => {
      all = leaves[at].entries()
      leaves[at] = Strip.of(all, 0, half)
      leaves.insert(at + 1, Strip.of(all, half, all.size()))
      all
    }
    :branches(branches) => {
      all = branches[at].fences.entries()
      branches[at].fences = Strip.of(all, 0, half - 1)
      children: Children = match edit branches[at].children {
        :leaves(lower) => :leaves(lower.split_off(half))
        :branches(lower) => :branches(lower.split_off(half))
      }

      branches.insert(at + 1, Branch { fences: Strip.of(all, half, all.size()), children })
      all
    }
  }

  @fences.insert(at, entries.key(half - 1), entries.slot(half - 1))
}

// Joins a child with the next one, and divides them evenly if they don't fit in one node.
fn Branch.merge_children(edit self, at: Size, width: Width) {
  claim @children.total() == (old @children).total()

  match edit @children {
    :leaves(leaves) => {
      var entries = leaves[at].entries()
      entries.extend(leaves.remove(at + 1).entries())
      leaves[at] = Strip.of(entries, 0, entries.size())
    }
    :branches(branches) => {
      upper = branches.remove(at + 1)
      var fences = branches[at].fences.entries(), key = List<u8>()
      @fences.key_into(at, edit key)
      fences.push(key, @fences.slot_at(at))
      fences.extend(upper.fences.entries())
      branches[at].fences = Strip.of(fences, 0, fences.size())
      branches[at].children.append(take upper.children)
    }
  }

  @fences.remove(at)
  if @child_size(at) > width { @split_child(at) }
}

fn Children.append(edit self, take upper: Children) {
  claim @total() == (old self).total() + upper.total()

  match take upper {
    :leaves(moved) => {
      :leaves(lower) = edit self else panic("all leaves are at one depth")
      lower.append(moved)
    }
    :branches(moved) => {
      :branches(lower) = edit self else panic("all leaves are at one depth")
      lower.append(moved)
    }
  }
}
