// An unfinished index, which belongs to its builder. A unique one may hold duplicates, since
// writers can still mend them. It keeps count, so that the switch doesn't have to look for them.

import ./build { Change }
import ./tree { Entry, Tree }

pub type Draft<K: Key + Ordered + Copy + Owned> {
  entries: Tree<K>,
  is_unique: Bool,

  // For a unique index, how many entries have the key of an earlier one.
  repeats: Size,
}

// The entries must be in order of their slots.
pub fn Draft.of_scan(take scanned: List<Entry<K>>, is_unique: Bool) -> Draft<K> {
  // The sort is stable, so only keys have to be compared.
  var entries = scanned, repeats = 0
  entries.sort_by(entry => entry.key)
  if is_unique {
    for at in 1..entries.size { repeats += Int(entries[at - 1].key == entries[at].key) }
  }

  Draft { entries: Tree.of_sorted(entries), is_unique, repeats }
}

pub fn Draft.apply(edit self, take change: Change<K>) {
  if take change.stale is some(key) {
    stale = Entry { key, slot: change.slot }
    @entries.remove(stale)
    if @is_unique and @entries.slot_with(stale.key) is not none { @repeats -= 1 }
  }

  if take change.fresh is some(key) {
    if @is_unique and @entries.slot_with(key) is not none { @repeats += 1 }
    @entries.add(Entry { key, slot: change.slot })
  }
}

pub fn Draft.breaks_uniqueness(self) -> Bool { @repeats > 0 }

// Returns the slots of each key that rows share, in order of the keys.
pub fn Draft.duplicates(self) -> List<List<u32>> {
  var found = List<List<u32>>(), first: Entry<K>? = none
  @entries.walk(
    _ => false,
    entry => {
      if first is some(earlier) and earlier.key == entry.key {
        if edit found.last() is some(slots) and slots[0] == earlier.slot {
          slots.push(entry.slot)
        } else {
          found.push([earlier.slot, entry.slot])
        }
      } else {
        first = entry
      }

      true
    },
  )

  found
}

pub fn Draft.into_tree(take self) -> Tree<K> { take @entries }
