// A plain index's entries, in a B+ tree that can be loaded from a sorted list in one pass. A packed
// index has packed_tree.stet.

part proofs/tree

// The most entries in a leaf, and the most children of a branch.
const default_width = 128

// Entries are ordered by key and then by their rows' slots, so rows may share a key.
pub data Entry<K> { key: K, slot: u32 }

Entry is Ordered

// Tests use narrow nodes, so that a few entries make a deep tree.
pub type Width = Int where 4 <= it <= 1024

pub type Tree<K: Key + Ordered + Copy + Owned> { root: Node<K>, width: Width }
  claim @root.has_sorted_leaf()

type Node<K: Key + Ordered + Copy + Owned> = leaf(List<Entry<K>>) | branch(Branch<K>)

type Branch<K: Key + Ordered + Copy + Owned> { fences: List<Entry<K>>, children: List<Node<K>> }
  claim are_fenced(@children, @fences)

// Everything in children[i] is less than fences[i], and nothing in children[i + 1] is.
spec fn are_fenced<K: Key + Ordered + Copy + Owned>(
  children: [Node<K>],
  fences: [Entry<K>],
) -> Bool {
  children.size == fences.size + 1
    and (every j in 0..fences.size {
      every i in 0..j { fences[i] <= fences[j] }
    })
    and (every child in children { child.has_sorted_leaf() })
    and every i in 0..fences.size {
      children[i].is_below(fences[i]) and children[i + 1].is_from(fences[i])
    }
}

pub spec fn is_ascending<K: Key + Ordered + Copy + Owned>(entries: [Entry<K>]) -> Bool {
  every j in 0..entries.size {
    every i in 0..j { entries[i] < entries[j] }
  }
}

pub spec fn Tree.has(self, entry: Entry<K>) -> Bool { @root.has(entry) }

// The entries must be in ascending order. Nodes are left a quarter empty, so that the first
// changes don't all split one.
pub fn Tree.of_sorted(take entries: List<Entry<K>>, width: Width = default_width) -> Tree<K> {
  require every at in 1..entries.size { entries[at - 1] < entries[at] }
  claim every entry: Entry<K> { result.has(entry) == entries.has(entry) }

  fill = width - width / 4
  var level = leaves_of(entries, fill, width)
  while level.size > 1 { level = parents_of(level, fill) }

  Tree { root: level.remove(0), width }
}

// The entry must not be in the tree.
pub fn Tree.add(edit self, take entry: Entry<K>) {
  claim not (old self).has(entry)
  claim every other: Entry<K> { @has(other) == (other == entry or (old self).has(other)) }

  @root.add(entry, @width)
  if @root.size() > @width {
    var top = Branch.over(replace(edit @root, :leaf([])))
    top.split_child(0, @width)
    @root = :branch(top)
  }
}

// The entry must be in the tree.
pub fn Tree.remove(edit self, entry: Entry<K>) {
  claim (old self).has(entry)
  claim every other: Entry<K> { @has(other) == (other != entry and (old self).has(other)) }

  @root.remove(entry, @width)
  if edit @root is :branch(top) and top.children.size == 1 { @root = top.children.remove(0) }
}

// Returns every entry, in order.
pub fn Tree.entries(self) -> List<read Entry<K>> {
  claim result == @listed()

  var entries = List<read Entry<K>>()
  @root.add_entries_to(edit entries)
  entries
}

// Returns the slots of at most `limit` entries, from the key `low` in `low_slot` to the key `high`.
pub fn Tree.slots_in(self, low: read K?, low_slot: Int, high: read K?, limit: Size) -> List<u32> {
  var slots = List<u32>()
  _ = @root.walk(
    entry => low is some(key) and (entry.key < key or (entry.key == key and entry.slot < low_slot)),
    entry => {
      if slots.size == limit or (high is some(key) and entry.key > key) { return false }
      slots.push(entry.slot)
      true
    },
  )

  slots
}

// Returns the first slot that has this key.
pub fn Tree.slot_with(self, key: K) -> u32? {
  claim if result is some(slot) { @has(Entry { key, slot }) }
  claim every entry: Entry<K> {
    if @has(entry) and entry.key == key { result is some(slot) and slot <= entry.slot }
  }

  first = try @root.first_from(key)
  if first.key == key { first.slot } else { none }
}

// Returns the slots of each key that entries share, in order of the keys.
pub fn Tree.duplicates(self) -> List<List<u32>> {
  claim @has_as_duplicates(result)

  entries = @entries()
  var groups = List<List<u32>>(), start = 0
  while start < entries.size {
    invariant 0 <= start <= entries.size
    invariant every n in 0..start {
      every m in start..entries.size { entries[n].key != entries[m].key }
    }

    invariant every slots in groups {
      slots.size >= 2 and any key: K { @is_group(key, slots) }
    }

    invariant every n in 0..start {
      every m in 0..start {
        if n != m and entries[n].key == entries[m].key {
          any slots in groups { @is_group(entries[n].key, slots) }
        }
      }
    }

    var end = start + 1
    while end < entries.size and entries[end].key == entries[start].key { end += 1 }
    if end - start > 1 {
      slots = entries[start..end].map(entry => entry.slot)
      prove @is_group(entries[start].key, slots)
      groups.push(slots)
    }

    start = end
  }

  groups
}

// Whether each group is the slots of a key that entries share, and every such key has a group.
pub spec fn Tree.has_as_duplicates(self, groups: [List<u32>]) -> Bool {
  (every slots in groups {
    slots.size >= 2 and any key: K { @is_group(key, slots) }
  })
    and every one: Entry<K> {
      every other: u32 {
        if @has(one) and @has(Entry { key: one.key, slot: other }) and other != one.slot {
          any slots in groups { @is_group(one.key, slots) }
        }
      }
    }
}

// Whether these are just the slots that have this key, in order.
pub spec fn Tree.is_group(self, key: K, slots: [u32]) -> Bool {
  (every slot: u32 { slots.has(slot) == @has(Entry { key, slot }) })
    and every at in 1..slots.size { slots[at - 1] < slots[at] }
}

// Every entry, in order.
pub spec fn Tree.listed(self) -> [Entry<K>] {
  claim is_ascending(result)
  claim every entry: Entry<K> { result.has(entry) == @has(entry) }

  proof lists_its_entries(@root)

  @root.listed()
}

fn Node.add_entries_to(self, edit out: List<read Entry<K>>) {
  from self
  claim out == old out + @listed()

  match self {
    :leaf(entries) => for entry in entries { out.push(entry) }
    :branch(branch) => for child in branch.children { child.add_entries_to(edit out) }
  }
}

// Returns the least entry whose key is at least this one.
fn Node.first_from(self, key: K) -> read Entry<K>? {
  proved require @has_sorted_leaf()
  claim if result is some(first) { @has(first) and first.key >= key }
  claim every entry: Entry<K> {
    if @has(entry) and entry.key >= key { result is some(first) and first <= entry }
  }

  match self {
    :leaf(entries) => entries.get(search(entries, entry => entry.key < key))
    :branch(branch) => {
      for at in search(branch.fences, fence => fence.key < key)..branch.children.size {
        // The children that were passed over have only lesser keys.
        invariant every n in 0..at {
          every entry: Entry<K> {
            if branch.children[n].has(entry) { entry.key < key }
          }
        }

        if branch.children[at].first_from(key) is some(first) { return first }
      }

      none
    }
  }
}

// A leaf holds one entry too many just before it's split.
fn new_leaf<K: Key + Ordered + Copy + Owned>(width: Width) -> List<Entry<K>> {
  var entries = List<Entry<K>>()
  entries.reserve_exact(width + 1)
  entries
}

fn leaves_of<K: Key + Ordered + Copy + Owned>(
  take entries: List<Entry<K>>,
  fill: Size,
  width: Width,
) -> List<Node<K>> {
  proved require is_ascending(entries)
  claim is_level(result)
  claim every entry: Entry<K> { any_has(result, entry) == entries.has(entry) }

  spec all = entries
  var level = List<Node<K>>(), leaf = new_leaf<K>(width)
  for at, entry in take entries {
    invariant leaf.size <= at and leaf == all[at - leaf.size..at]
    invariant is_level(level)
    invariant every other: Entry<K> { any_has(level, other) == all[..at - leaf.size].has(other) }

    if leaf.size == fill { level.push(:leaf(replace(edit leaf, new_leaf<K>(width)))) }
    leaf.push(entry)
  }

  level.push(:leaf(leaf))
  level
}

fn parents_of<K: Key + Ordered + Copy + Owned>(
  take nodes: List<Node<K>>,
  fill: Size,
) -> List<Node<K>> {
  proved require is_level(nodes)
  claim is_level(result)
  claim every entry: Entry<K> { any_has(result, entry) == any_has(nodes, entry) }

  spec all = nodes
  var parents = List<Node<K>>(), children = List<Node<K>>()
  for at, node in take nodes {
    invariant children.size <= at and identical(children, all[at - children.size..at])
    invariant is_level(parents)
    invariant every entry: Entry<K> {
      any_has(parents, entry) == any_has(all[..at - children.size], entry)
    }

    if children.size == fill { parents.push(parent_of(children.take())) }
    children.push(node)
  }

  parents.push(parent_of(children))
  parents
}

fn parent_of<K: Key + Ordered + Copy + Owned>(take children: List<Node<K>>) -> Node<K> {
  proved require is_level(children)
  claim result.has_sorted_leaf() and result.has_its_fences()
  claim every entry: Entry<K> { result.has(entry) == any_has(children, entry) }

  var fences = List<Entry<K>>()
  for at, child in children[1..] {
    invariant fences.size == at

    // Each fence is the least entry of the child after it.
    invariant every n, fence in fences {
      children[n + 1].has(fence) and children[n + 1].is_from(fence)
    }

    fences.push(child.least())
  }

  :branch(Branch { fences, children })
}

// Returns how many entries pass the test. A node is rarely in the cache, so this asks for all of
// it at once, where an ordinary binary search would wait for each line in turn.
inline fn search<K: Key + Ordered + Copy + Owned>(
  entries: [Entry<K>],
  is_before: fn(Entry<K>) -> Bool,
) -> Int {
  for at in 0..entries.size by 4 { entries.prefetch(at) }
  entries.partition_point(is_before)
}

fn Node.size(self) -> Size {
  match self {
    :leaf(entries) => entries.size
    :branch(branch) => branch.children.size
  }
}

fn Node.least(self) -> Entry<K> {
  claim @has(result)
  claim if @has_sorted_leaf() {
    every entry: Entry<K> {
      if @has(entry) { result <= entry }
    }
  }

  match self {
    :leaf(entries) => entries[0]
    :branch(branch) => branch.children[0].least()
  }
}

// This may leave the node one over its width, for its parent to split.
fn Node.add(edit self, take entry: Entry<K>, width: Width) {
  proved require @has_sorted_leaf()
  claim @has_sorted_leaf() and not (old self).has(entry)
  claim every other: Entry<K> { @has(other) == (other == entry or (old self).has(other)) }
  claim every fence: Entry<K> {
    if @has_fence(fence) { (old self).has_fence(fence) or @has(fence) }
  }

  match edit self {
    :leaf(entries) => {
      at = search(entries, other => other < entry)
      if at < entries.size and entries[at] == entry { panic("the index has an entry twice") }
      entries.insert(at, entry)
    }
    :branch(branch) => {
      at = branch.child_for(entry)
      branch.children[at].add(entry, width)
      if branch.children[at].size() > width { branch.split_child(at, width) }
    }
  }
}

fn Node.remove(edit self, entry: Entry<K>, width: Width) {
  proved require @has_sorted_leaf()
  claim @has_sorted_leaf() and (old self).has(entry)
  claim every other: Entry<K> { @has(other) == (other != entry and (old self).has(other)) }
  claim every fence: Entry<K> {
    if @has_fence(fence) { (old self).has_fence(fence) or (old self).has(fence) }
  }

  match edit self {
    :leaf(entries) => {
      at = search(entries, other => other < entry)
      if at == entries.size or entries[at] != entry { panic("the index has lost an entry") }
      _ = entries.remove(at)
    }
    :branch(branch) => {
      at = branch.child_for(entry)
      branch.children[at].remove(entry, width)
      if branch.children[at].size() <= width / 4 and branch.children.size > 1 {
        branch.merge_children(max(at - 1, 0), width)
      }
    }
  }
}

// Returns false once `visit` has.
fn Node.walk(self, is_skipped: fn(Entry<K>) -> Bool, visit: fn(Entry<K>) -> Bool) -> Bool {
  match self {
    :leaf(entries) => {
      for entry in entries[search(entries, is_skipped)..] {
        if not visit(entry) { return false }
      }
    }
    :branch(branch) => {
      for child in branch.children[search(branch.fences, is_skipped)..] {
        if not child.walk(is_skipped, visit) { return false }
      }
    }
  }

  true
}

fn Branch.over(take child: Node<K>) -> Branch<K> {
  proved require child.has_sorted_leaf()

  var children = List<Node<K>>()
  children.push(child)
  Branch { fences: [], children }
}

fn Branch.child_for(self, entry: Entry<K>) -> Int {
  claim 0 <= result < @children.size
  claim result == 0 or @fences[result - 1] <= entry
  claim result == @fences.size or entry < @fences[result]
  claim every at, child in @children { at == result or not child.has(entry) }

  search(@fences, fence => fence <= entry)
}

// Moves the upper half of a child to a new one beside it.
fn Branch.split_child(edit self, at: Size, width: Width) {
  claim @rearranges(old self)

  (fence, upper) = @children[at].split(width)
  @fences.insert(at, fence)
  @children.insert(at + 1, upper)
}

// Joins a child with the next one, and divides them evenly if they don't fit in one node.
fn Branch.merge_children(edit self, at: Size, width: Width) {
  claim @rearranges(old self)

  fence = @fences.remove(at)
  upper = @children.remove(at + 1)
  @children[at].join(fence, upper)
  if @children[at].size() > width { @split_child(at, width) }
}

// Returns the upper half, and the fence that goes before it.
fn Node.split(edit self, width: Width) -> (Entry<K>, Node<K>) {
  proved require @has_sorted_leaf()
  claim @has_sorted_leaf() and result.1.has_sorted_leaf()
  claim @is_below(result.0) and result.1.is_from(result.0)
  claim (old self).has(result.0) or (old self).has_fence(result.0)
  claim every entry: Entry<K> {
    (old self).has(entry) == (@has(entry) or result.1.has(entry))
  }

  claim every fence: Entry<K> {
    if @has_fence(fence) or result.1.has_fence(fence) { (old self).has_fence(fence) }
  }

  half = @size() / 2
  match edit self {
    :leaf(entries) => {
      var moved = new_leaf<K>(width)
      moved.append(entries.split_off(half))
      (copy moved[0], Node<K>.leaf(moved))
    }
    :branch(lower) => {
      moved = Branch {
        fences: lower.fences.split_off(half),
        children: lower.children.split_off(half),
      }

      (lower.fences.remove(half - 1), Node<K>.branch(moved))
    }
  }
}

fn Node.join(edit self, take fence: Entry<K>, take upper: Node<K>) {
  proved require @has_sorted_leaf() and upper.has_sorted_leaf()
  proved require @is_below(fence) and upper.is_from(fence)
  claim @has_sorted_leaf()
  claim every entry: Entry<K> { @has(entry) == ((old self).has(entry) or upper.has(entry)) }
  claim every other: Entry<K> {
    if @has_fence(other) {
      other == fence or (old self).has_fence(other) or upper.has_fence(other)
    }
  }

  match take upper {
    :leaf(moved) => {
      :leaf(entries) = edit self else panic("all leaves are at one depth")
      entries.append(moved)
    }
    :branch(moved) => {
      :branch(lower) = edit self else panic("all leaves are at one depth")
      lower.fences.push(fence)
      lower.fences.append(take moved.fences)
      lower.children.append(take moved.children)
    }
  }
}
