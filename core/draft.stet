// An unfinished index, which belongs to its builder. A unique one may hold duplicates, since
// writers can still mend them. It keeps count, so that the switch doesn't have to look for them.

import ./entries { Change, Entries, Move }
import ./packing { Packer }
import ./rows { Loan }
import ./sorter { Sorter }
import ./tree { Entry, Tree }

// How many changes have their leaves fetched together.
const changes_at_once = 8

// What a scan has found so far.
pub type Scanned<K: Owned> = packed(Packer<K>, Sorter) | plain(Found<K>)

pub type Found<K: Owned> { entries: List<Entry<K>> = [] }
  claim every j in 0..@entries.size {
    every i in 0..j { @entries[i].slot < @entries[j].slot }
  }

pub fn Scanned.unpacked() -> Scanned<K> { :plain(Found {}) }

// The rows must come after any that were added before.
pub fn Scanned.add<K, Row: Owned + Copy>(edit self, rows: Loan<Row>, key_of: pure fn(Row) -> K) {
  match edit self {
    :packed(packer, sorter) => {
      sorter.add_stretch(rows.start, rows.end, (start, end, splitters, edit lane) => {
        rows.each_row(start, end, (id, row) => {
          lane.add(splitters, id.slot, (edit out, at) => packer.store(key_of(row), edit out, at))
        })
      })
    }
    :plain(found) => found.add(rows, key_of)
  }
}

fn Found.add<K, Row: Owned + Copy>(edit self, rows: Loan<Row>, key_of: pure fn(Row) -> K) {
  require @entries.is_empty() or @entries[@entries.size - 1].slot < rows.start

  rows.each_row(rows.start, rows.end, (id, row) => {
    @entries.push(Entry { key: key_of(row), slot: id.slot })
  })
}

pub type Draft<K: Key + Ordered + Copy + Owned> {
  entries: Entries<K>,
  is_unique: Bool,

  // For a unique index, how many entries have the key of an earlier one.
  repeats: Size,
}

pub fn Draft.of_scan(take scanned: Scanned<K>, is_unique: Bool) -> Draft<K> {
  match take scanned {
    :packed(packer, sorter) => {
      (tree, repeats) = sorter.into_tree()
      Draft {
        entries: :packed(packer, tree),
        is_unique,
        repeats: if is_unique { repeats } else { 0 },
      }
    }
    :plain(found) => {
      // The sort is stable, so only keys have to be compared.
      var entries = take found.entries, repeats = 0
      entries.sort_by(entry => entry.key)
      if is_unique {
        for at in 1..entries.size { repeats += Int(entries[at - 1].key == entries[at].key) }
      }

      Draft { entries: :plain(Tree.of_sorted(entries)), is_unique, repeats }
    }
  }
}

pub fn Draft.apply(edit self, take changes: List<Change<K>>) {
  var moves = List<Move<K>>()
  for change in take changes {
    moves.push(@entries.plan(change))
    if moves.size == changes_at_once { @make(moves.take()) }
  }

  @make(moves)
}

fn Draft.make(edit self, take planned: List<Move<K>>) {
  var moves = planned
  for edit move in moves { @entries.narrow(edit move) }
  for move in moves { @entries.fetch(move) }
  for move in take moves {
    @entries.remove_stale(move)
    if @is_unique {
      if @entries.holder_of_stale(move) is not none { @repeats -= 1 }
      if @entries.holder_of_fresh(move) is not none { @repeats += 1 }
    }

    @entries.add_fresh(move)
  }
}

pub fn Draft.breaks_uniqueness(self) -> Bool { @repeats > 0 }

// Returns the slots of each key that rows share, in order of the keys.
pub fn Draft.duplicates(self) -> List<List<u32>> { @entries.duplicates() }

pub fn Draft.into_entries(take self) -> Entries<K> { take @entries }
