// An index's entries: packed if their keys can be, and otherwise in a plain tree.

import ./packed_tree { PackedTree, Search }
import ./packing { Packer }
import ./tree { Entry, Tree }

pub type Entries<K: Key + Ordered + Copy + Owned> = packed(Packer<K>, PackedTree) | plain(Tree<K>)

// What has to be done to bring one slot's entry up to date.
pub data Change<K> { slot: u32, stale: K?, fresh: K? }

// Lists what to prefetch before a change is made.
pub fn Entries.add_searches(self, change: Change<K>, edit searches: List<Search>) {
  from self

  :packed(packer, tree) = self else return
  if change.stale is some(key) {
    searches.push(Search { tree, key: packer.pack(key), slot: change.slot })
  }

  if change.fresh is some(key) {
    searches.push(Search { tree, key: packer.pack(key), slot: change.slot })
  }
}

// The entry must not be here.
pub fn Entries.add(edit self, key: K, slot: u32) {
  match edit self {
    :packed(packer, tree) => tree.add(packer.pack(key), slot)
    :plain(tree) => tree.add(Entry { key, slot })
  }
}

// The entry must be here.
pub fn Entries.remove(edit self, key: K, slot: u32) {
  match edit self {
    :packed(packer, tree) => tree.remove(packer.pack(key), slot)
    :plain(tree) => tree.remove(Entry { key, slot })
  }
}

// Returns the first slot that has this key.
pub fn Entries.slot_with(self, key: K) -> u32? {
  match self {
    :packed(packer, tree) => tree.slot_with(packer.pack(key))
    :plain(tree) => tree.slot_with(key)
  }
}

// Returns the slots of at most `limit` entries, from the key `low` in `low_slot` to the key `high`.
pub fn Entries.slots_in(
  self,
  low: read K?,
  low_slot: Size,
  high: read K?,
  limit: Size,
) -> List<u32> {
  match self {
    :packed(packer, tree) => {
      (first, last) = (low.map(key => packer.pack(key)) else [], high.map(key => packer.pack(key)))
      tree.slots_in(first, low_slot, last, limit)
    }
    :plain(tree) => tree.slots_in(low, low_slot, high, limit)
  }
}

// Returns the slots of each key that rows share, in order of the keys.
pub fn Entries.duplicates(self) -> List<List<u32>> {
  var groups = Groups {}
  match self {
    :packed(_, tree) => {
      var last_key = List<u8>()
      tree.each((key, slot) => {
        groups.add(slot, has_last_key: key == last_key)
        last_key.clear()
        last_key.extend(key)
      })
    }
    :plain(tree) => {
      var last_key: K? = none
      tree.walk(
        _ => false,
        entry => {
          groups.add(entry.slot, has_last_key: last_key == entry.key)
          last_key = entry.key
          true
        },
      )
    }
  }

  take groups.shared
}

// Collects the slots of neighbors that have one key. `first` is the first slot of the latest key.
type Groups { shared: List<List<u32>> = [], first: u32? = none }

fn Groups.add(edit self, slot: u32, has_last_key: Bool) {
  if has_last_key and @first is some(first) {
    if edit @shared.last() is some(slots) and slots[0] == first {
      slots.push(slot)
    } else {
      @shared.push([first, slot])
    }
  } else {
    @first = slot
  }
}
