// Naming the rows that made a unique build fail.

part of liveindex

// The table as it was when a switch was called off.
type Snapshot<Row: Owned + Copy, K: Owned> { rows: Loan<Row>, key_of: KeyOf<Row, K> }

spec fn Snapshot.key_at<Row, K: Copy>(self, slot: u32) -> K? {
  if @rows.row_at(slot) is some(row) { @key_of.call(row) } else { none }
}

// Whether the duplicate names two or more rows, and they're just the ones that have its key.
spec fn Snapshot.has_duplicate<Row, K: Equal + Copy>(self, duplicate: Duplicate<K>) -> Bool {
  duplicate.rows.size >= 2
    and (every at in 1..duplicate.rows.size {
      duplicate.rows[at - 1].slot < duplicate.rows[at].slot
    })
    and every id: RowId {
      duplicate.rows.has(id) == (@rows.has(id) and @key_at(id.slot) == some(duplicate.key))
    }
}

// Whether these are all duplicates, and no key that two rows share is left out.
spec fn Snapshot.has_as_duplicates<Row, K: Equal + Copy>(self, duplicates: [Duplicate<K>]) -> Bool {
  (every duplicate in duplicates { @has_duplicate(duplicate) }) and every one: u32 {
    every other: u32 {
      if one != other and @key_at(one) is some(key) and @key_at(other) == some(key) {
        any duplicate in duplicates { duplicate.key == key }
      }
    }
  }
}

fn Snapshot.duplicates_in<Row, K: Key + Ordered + Copy + Owned>(
  self,
  draft: Draft<K>,
) -> List<Duplicate<K>> {
  spec is_exact = draft.entries.is_plain()
    and every slot: u32 { draft.entries.has_only(slot, @key_at(slot)) }
  claim if is_exact { @has_as_duplicates(result) }

  groups = draft.duplicates()
  var duplicates = List<Duplicate<K>>()
  for at, slots in groups {
    invariant duplicates.size == at
    invariant every n, duplicate in duplicates { @names(duplicate, groups[n]) }

    duplicates.push(@duplicate_in(slots))
  }

  proof if is_exact and draft.entries is :plain(tree) {
    prove every n in 0..groups.size { tree.is_group(duplicates[n].key, groups[n]) } by {
      prove tree.has(Entry { key: duplicates[n].key, slot: groups[n][0] })
      prove groups[n].has(groups[n][0])
    }

    prove every n in 0..groups.size { @has_duplicate(duplicates[n]) } by {
      names_a_group(self, duplicates[n], groups[n])
    }

    prove every slot: u32 {
      if @key_at(slot) is some(key) { tree.has(Entry { key, slot }) }
    }

    prove every n in 0..groups.size {
      every key: K {
        if tree.is_group(key, groups[n]) { duplicates[n].key == key }
      }
    } by {
      prove groups[n].has(groups[n][0])
    }
  }

  duplicates
}

spec fn Snapshot.names<Row, K: Equal + Copy>(self, duplicate: Duplicate<K>, slots: [u32]) -> Bool {
  slots.size > 0
    and @key_at(slots[0]) == some(duplicate.key)
    and duplicate.rows.size == slots.size
    and every at, id in duplicate.rows { id.slot == slots[at] and @rows.has(id) }
}

proof fn names_a_group<Row: Owned + Copy, K: Key + Ordered + Copy + Owned>(
  snapshot: Snapshot<Row, K>,
  duplicate: Duplicate<K>,
  slots: [u32],
) {
  require snapshot.names(duplicate, slots), slots.size >= 2
  require every at in 1..slots.size { slots[at - 1] < slots[at] }
  require every slot: u32 {
    slots.has(slot) == (snapshot.key_at(slot) == some(duplicate.key))
  }

  claim snapshot.has_duplicate(duplicate)
}

fn Snapshot.duplicate_in<Row, K: Equal + Copy>(self, slots: [u32]) -> Duplicate<K> {
  claim @names(result, slots)

  key = @key_of.call(@rows.row_in(slots[0]).1)
  Duplicate { key, rows: slots.map(slot => @rows.row_in(slot).0) }
}
