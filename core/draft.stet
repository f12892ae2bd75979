// An unfinished index, which belongs to its builder. A unique one may hold duplicates, since
// writers can still mend them. It keeps count, so that the switch doesn't have to look for them.

import ./build { Change }
import ./rows { RowId }
import ./tree { Entry, Tree }

// Two or more rows that share a key.
pub data Duplicate<K> { key: K, rows: List<RowId> }

pub type Draft<K: Key + Ordered + Copy + Owned> {
  entries: Tree<K>,
  is_unique: Bool,

  // For a unique index, how many entries have the key of an earlier one.
  repeats: Size,
}

// The entries must be in order of their ids.
pub fn Draft.of_scan(take scanned: List<Entry<K>>, is_unique: Bool) -> Draft<K> {
  // The sort is stable, so only keys have to be compared.
  var entries = scanned, repeats = 0
  entries.sort_by(entry => entry.key)
  if is_unique {
    for at in 1..entries.size { repeats += Int(entries[at - 1].key == entries[at].key) }
  }

  Draft { entries: Tree.of_sorted(entries), is_unique, repeats }
}

pub fn Draft.apply(edit self, take change: Change<K>) {
  if change.stale is some(stale) {
    @entries.remove(stale)
    if @is_unique and @entries.row_with(stale.key) is not none { @repeats -= 1 }
  }

  if take change.fresh is some(fresh) {
    if @is_unique and @entries.row_with(fresh.key) is not none { @repeats += 1 }
    @entries.add(fresh)
  }
}

pub fn Draft.breaks_uniqueness(self) -> Bool { @repeats > 0 }

// Returns the keys that rows share, in order.
pub fn Draft.duplicates(self) -> List<Duplicate<K>> {
  var found = List<Duplicate<K>>(), previous: Entry<K>? = none
  @entries.walk(
    _ => false,
    entry => {
      if edit found.last() is some(duplicate) and duplicate.key == entry.key {
        duplicate.rows.push(entry.id)
      } else if previous is some(first) and first.key == entry.key {
        found.push(Duplicate { key: entry.key, rows: [first.id, entry.id] })
      } else {
        previous = entry
      }

      true
    },
  )

  found
}

pub fn Draft.into_tree(take self) -> Tree<K> { take @entries }
