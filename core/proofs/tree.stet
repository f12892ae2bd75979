// The terms and lemmas that the plain tree's proofs use.

part of tree

spec fn Node.has_sorted_leaf(self) -> Bool {
  if self is :leaf(entries) { is_ascending(entries) } else { true }
}

spec fn Node.has(self, entry: Entry<K>) -> Bool {
  match self {
    :leaf(entries) => entries.has(entry)
    :branch(branch) => any child in branch.children { child.has(entry) }
  }
}

spec fn Node.has_fence(self, fence: Entry<K>) -> Bool {
  match self {
    :leaf(_) => false
    :branch(branch) => branch.fences.has(fence)
      or any child in branch.children { child.has_fence(fence) }
  }
}

spec fn Node.is_below(self, high: Entry<K>) -> Bool {
  (every entry: Entry<K> {
    if @has(entry) { entry < high }
  })
    and every fence: Entry<K> {
      if @has_fence(fence) { fence <= high }
    }
}

spec fn Node.is_from(self, low: Entry<K>) -> Bool {
  (every entry: Entry<K> {
    if @has(entry) { low <= entry }
  })
    and every fence: Entry<K> {
      if @has_fence(fence) { low <= fence }
    }
}

spec fn any_has<K: Key + Ordered + Copy + Owned>(nodes: [Node<K>], entry: Entry<K>) -> Bool {
  any node in nodes { node.has(entry) }
}

spec fn Node.precedes(self, later: Node<K>) -> Bool {
  every low: Entry<K> {
    every high: Entry<K> {
      if @has(low) and later.has(high) { low < high }
    }
  }
}

// This is true of a node that has just been loaded.
spec fn Node.has_its_fences(self) -> Bool {
  every fence: Entry<K> {
    if @has_fence(fence) { @has(fence) }
  }
}

spec fn is_level<K: Key + Ordered + Copy + Owned>(nodes: [Node<K>]) -> Bool {
  (every node in nodes { node.has_sorted_leaf() and node.has_its_fences() })
    and every j in 0..nodes.size {
      every i in 0..j { nodes[i].precedes(nodes[j]) }
    }
}

spec fn Branch.has(self, entry: Entry<K>) -> Bool {
  any child in @children { child.has(entry) }
}

spec fn Branch.has_fence(self, fence: Entry<K>) -> Bool {
  @fences.has(fence) or any child in @children { child.has_fence(fence) }
}

// Whether the two have the same entries, and this one's fences all come from the other.
spec fn Branch.rearranges(self, other: Branch<K>) -> Bool {
  (every entry: Entry<K> { @has(entry) == other.has(entry) }) and every fence: Entry<K> {
    if @has_fence(fence) { other.has_fence(fence) or other.has(fence) }
  }
}

spec fn Node.listed(self) -> [Entry<K>] {
  match self {
    :leaf(entries) => entries
    :branch(branch) => branch.children.flat_map(child => child.listed())
  }
}

proof fn lists_its_entries<K: Key + Ordered + Copy + Owned>(node: Node<K>) {
  require node.has_sorted_leaf()
  claim every entry: Entry<K> { node.listed().has(entry) == node.has(entry) }
  claim is_ascending(node.listed())

  if node is :branch(branch) {
    prove every child in branch.children {
      is_ascending(child.listed())
        and every entry: Entry<K> { child.listed().has(entry) == child.has(entry) }
    } by {
      lists_its_entries(child)
    }

    lists_nodes_in_order(branch.children)
  }
}

proof fn lists_nodes_in_order<K: Key + Ordered + Copy + Owned>(nodes: [Node<K>]) {
  require every node in nodes {
    is_ascending(node.listed())
      and every entry: Entry<K> { node.listed().has(entry) == node.has(entry) }
  }

  require every j in 0..nodes.size {
    every i in 0..j { nodes[i].precedes(nodes[j]) }
  }

  claim every entry: Entry<K> {
    nodes.flat_map(node => node.listed()).has(entry) == any_has(nodes, entry)
  }

  claim is_ascending(nodes.flat_map(node => node.listed()))

  if nodes.size > 0 { lists_nodes_in_order(nodes[..nodes.size - 1]) }
}
