// An index's entries, in a B+ tree that can be loaded from a sorted list in one pass.

// The most entries in a leaf, and the most children of a branch.
const default_width = 128

// Entries are ordered by key and then by their rows' slots, so rows may share a key.
pub data Entry<K> { key: K, slot: u32 }

Entry is Ordered

// Tests use narrow nodes, so that a few entries make a deep tree.
pub type Width = Int where 4 <= it <= 1024

pub type Tree<K: Key + Ordered + Copy + Owned> { root: Node<K>, width: Width }

type Node<K: Key + Ordered + Copy + Owned> = leaf(List<Entry<K>>) | branch(Branch<K>)

// Everything in children[i] is less than fences[i], and nothing in children[i + 1] is.
type Branch<K: Key + Ordered + Copy + Owned> { fences: List<Entry<K>>, children: List<Node<K>> }

// The entries must be in ascending order. Nodes are left a quarter empty, so that the first
// changes don't all split one.
pub fn Tree.of_sorted(take entries: List<Entry<K>>, width: Width = default_width) -> Tree<K> {
  fill = width - width / 4
  var level = List<Node<K>>(), leaf = new_leaf<K>(width)
  for entry in take entries {
    if leaf.size == fill { level.push(:leaf(replace(edit leaf, new_leaf<K>(width)))) }
    leaf.push(entry)
  }

  level.push(:leaf(leaf))
  while level.size > 1 { level = parents_of(level, fill) }
  Tree { root: level.remove(0), width }
}

// The entry must not be in the tree.
pub fn Tree.add(edit self, take entry: Entry<K>) {
  @root.add(entry, @width)
  if @root.size() > @width {
    var top = Branch<K> { fences: [], children: [] }
    top.children.push(replace(edit @root, :leaf([])))
    top.split_child(0, @width)
    @root = :branch(top)
  }
}

// The entry must be in the tree.
pub fn Tree.remove(edit self, entry: Entry<K>) {
  @root.remove(entry, @width)
  if edit @root is :branch(top) and top.children.size == 1 { @root = top.children.remove(0) }
}

// Visits entries in order until `visit` returns false. It starts after those that `is_skipped`,
// which must all come before the rest.
pub fn Tree.walk(self, is_skipped: fn(Entry<K>) -> Bool, visit: fn(Entry<K>) -> Bool) {
  _ = @root.walk(is_skipped, visit)
}

// Returns the slots of at most `limit` entries, from the key `low` in `low_slot` to the key `high`.
pub fn Tree.slots_in(self, low: read K?, low_slot: Int, high: read K?, limit: Size) -> List<u32> {
  var slots = List<u32>()
  @walk(
    entry => low is some(key) and (entry.key < key or (entry.key == key and entry.slot < low_slot)),
    entry => {
      if slots.size == limit or (high is some(key) and entry.key > key) { return false }
      slots.push(entry.slot)
      true
    },
  )

  slots
}

// Returns the first slot that has this key.
pub fn Tree.slot_with(self, key: K) -> u32? {
  var found: u32? = none
  @walk(
    entry => entry.key < key,
    entry => {
      if entry.key == key { found = entry.slot }
      false
    },
  )

  found
}

// A leaf holds one entry too many just before it's split.
fn new_leaf<K: Key + Ordered + Copy + Owned>(width: Width) -> List<Entry<K>> {
  var entries = List<Entry<K>>()
  entries.reserve_exact(width + 1)
  entries
}

fn parents_of<K: Key + Ordered + Copy + Owned>(
  take nodes: List<Node<K>>,
  fill: Size,
) -> List<Node<K>> {
  var parents = List<Node<K>>(), parent = Branch<K> { fences: [], children: [] }
  for node in take nodes {
    if parent.children.size == fill {
      parents.push(:branch(replace(edit parent, Branch { fences: [], children: [] })))
    }

    if not parent.children.is_empty() { parent.fences.push(node.least()) }
    parent.children.push(node)
  }

  parents.push(:branch(parent))
  parents
}

// Returns how many entries pass the test. A node is rarely in the cache, so this asks for all of
// it at once, where a plain binary search would wait for each line in turn.
inline fn search<K: Key + Ordered + Copy + Owned>(
  entries: [Entry<K>],
  is_before: fn(Entry<K>) -> Bool,
) -> Int {
  for at in 0..entries.size by 4 { entries.prefetch(at) }
  entries.partition_point(is_before)
}

fn Node.size(self) -> Size {
  match self {
    :leaf(entries) => entries.size
    :branch(branch) => branch.children.size
  }
}

fn Node.least(self) -> Entry<K> {
  match self {
    :leaf(entries) => entries[0]
    :branch(branch) => branch.children[0].least()
  }
}

// This may leave the node one over its width, for its parent to split.
fn Node.add(edit self, take entry: Entry<K>, width: Width) {
  match edit self {
    :leaf(entries) => {
      at = search(entries, other => other < entry)
      entries.insert(at, entry)
    }
    :branch(branch) => {
      at = search(branch.fences, fence => fence <= entry)
      branch.children[at].add(entry, width)
      if branch.children[at].size() > width { branch.split_child(at, width) }
    }
  }
}

fn Node.remove(edit self, entry: Entry<K>, width: Width) {
  match edit self {
    :leaf(entries) => {
      at = search(entries, other => other < entry)
      if at == entries.size or entries[at] != entry { panic("the index has lost an entry") }
      _ = entries.remove(at)
    }
    :branch(branch) => {
      at = search(branch.fences, fence => fence <= entry)
      branch.children[at].remove(entry, width)
      if branch.children[at].size() <= width / 4 and branch.children.size > 1 {
        branch.merge_children(max(at - 1, 0), width)
      }
    }
  }
}

// Returns false once `visit` has.
fn Node.walk(self, is_skipped: fn(Entry<K>) -> Bool, visit: fn(Entry<K>) -> Bool) -> Bool {
  match self {
    :leaf(entries) => {
      for entry in entries[search(entries, is_skipped)..] {
        if not visit(entry) { return false }
      }
    }
    :branch(branch) => {
      for child in branch.children[search(branch.fences, is_skipped)..] {
        if not child.walk(is_skipped, visit) { return false }
      }
    }
  }

  true
}

// Moves the upper half of a child to a new one beside it.
fn Branch.split_child(edit self, at: Size, width: Width) {
  half = @children[at].size() / 2
  (fence, upper) = match edit @children[at] {
    :leaf(entries) => {
      var moved = new_leaf<K>(width)
      moved.append(entries.split_off(half))
      (copy moved[0], Node<K>.leaf(moved))
    }
    :branch(lower) => {
      moved = Branch {
        fences: lower.fences.split_off(half),
        children: lower.children.split_off(half),
      }

      (lower.fences.remove(half - 1), Node<K>.branch(moved))
    }
  }

  @fences.insert(at, fence)
  @children.insert(at + 1, upper)
}

// Joins a child with the next one, and divides them evenly if they don't fit in one node.
fn Branch.merge_children(edit self, at: Size, width: Width) {
  fence = @fences.remove(at)
  upper = @children.remove(at + 1)
  match take upper {
    :leaf(moved) => {
      :leaf(entries) = edit @children[at] else panic("all leaves are at one depth")
      entries.append(moved)
    }
    :branch(moved) => {
      :branch(lower) = edit @children[at] else panic("all leaves are at one depth")
      lower.fences.push(fence)
      lower.fences.append(take moved.fences)
      lower.children.append(take moved.children)
    }
  }

  if @children[at].size() > width { @split_child(at, width) }
}
