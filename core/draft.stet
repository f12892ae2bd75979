// An unfinished index, which belongs to its builder. A unique one may hold duplicates, since
// writers can still mend them. It keeps count, so that the switch doesn't have to look for them.

import ./entries { Change, Entries, Move, has_distinct_changes }
import ./packing { Packer }
import ./repeats { one_more_entry, repeats_are_duplicates, repeats_in, same_entries }
import ./rows { Loan }
import ./sorter { Sorter }
import ./tree { Entry, Tree }

// How many changes have their leaves fetched together.
const changes_at_once = 8

// What a scan has found so far.
pub type Scanned<K: Owned> = packed(Packer<K>, Sorter) | plain(Found<K>)

pub type Found<K: Owned> { entries: List<Entry<K>> = [] }
  claim every j in 0..@entries.size {
    every i in 0..j { @entries[i].slot < @entries[j].slot }
  }

pub spec fn Scanned.has<K: Equal + Owned>(self, entry: Entry<K>) -> Bool {
  self is :plain(found) and found.entries.has(entry)
}

pub fn Scanned.new_plain() -> Scanned<K> { :plain(Found {}) }

// The rows must come after any that were added before.
pub fn Scanned.add<K: Equal + Owned, Row: Owned + Copy>(
  edit self,
  rows: Loan<Row>,
  key_of: pure fn(Row) -> K,
) {
  claim (self is :plain(_)) == (old self is :plain(_))
  claim if self is :plain(_) {
    every entry: Entry<K> {
      @has(entry)
        == ((old self).has(entry)
          or (rows.row_at(entry.slot) is some(row) and key_of(row) == entry.key))
    }
  }

  match edit self {
    :packed(packer, sorter) => {
      sorter.add_stretch(rows.start, rows.end, (start, end, splitters, edit lane) => {
        rows.each_slot(start, end, (slot, contents) => if contents is some(row) {
          lane.add(splitters, u32(slot), (edit out, at) => packer.store(key_of(row), edit out, at))
        })
      })
    }
    :plain(found) => found.add(rows, key_of)
  }
}

fn Found.add<K: Equal + Owned, Row: Owned + Copy>(
  edit self,
  rows: Loan<Row>,
  key_of: pure fn(Row) -> K,
) {
  require @entries.is_empty() or @entries[@entries.size - 1].slot < rows.start
  claim every entry: Entry<K> {
    @entries.has(entry)
      == ((old @entries).has(entry)
        or (rows.row_at(entry.slot) is some(row) and key_of(row) == entry.key))
  }

  rows.each_slot(rows.start, rows.end, (slot, contents) => {
    invariant every entry: Entry<K> {
      @entries.has(entry)
        == ((old @entries).has(entry)
          or (entry.slot < slot
            and rows.row_at(entry.slot) is some(row)
            and key_of(row) == entry.key))
    }

    if contents is some(row) { @entries.push(Entry { key: key_of(row), slot: u32(slot) }) }
  })
}

pub type Draft<K: Key + Ordered + Copy + Owned> {
  pub readonly entries: Entries<K>,
  pub readonly is_unique: Bool,

  // For a unique index, how many entries have the key of an earlier one.
  repeats: Size,
}
  claim @is_unique or @repeats == 0
  claim if @is_unique and @entries.is_plain() { @repeats == repeats_in(@entries.listed()) }

pub fn Draft.of_scan(take scanned: Scanned<K>, is_unique: Bool) -> Draft<K> {
  claim result.is_unique == is_unique and result.entries.is_plain() == (scanned is :plain(_))
  claim every entry: Entry<K> { result.entries.has(entry) == scanned.has(entry) }

  match take scanned {
    :packed(packer, sorter) => {
      (tree, repeats) = sorter.into_tree()
      Draft {
        entries: :packed(packer, tree),
        is_unique,
        repeats: if is_unique { repeats } else { 0 },
      }
    }
    :plain(found) => {
      // The sort is stable, so only keys have to be compared.
      var entries = take found.entries
      entries.sort_by(entry => entry.key)
      repeats = if is_unique { count_repeats(entries) } else { 0 }
      spec sorted = entries
      tree = Tree.of_sorted(entries)
      proof same_entries(sorted, tree.listed())
      Draft { entries: :plain(tree), is_unique, repeats }
    }
  }
}

fn count_repeats<K: Key + Ordered + Copy + Owned>(entries: [Entry<K>]) -> Size {
  claim result == repeats_in(entries)

  var repeats = 0
  for at, entry in entries { repeats += Int(at > 0 and entries[at - 1].key == entry.key) }

  repeats
}

pub fn Draft.apply(edit self, take changes: List<Change<K>>) {
  claim @is_unique == old @is_unique and @entries.is_plain() == (old @entries).is_plain()
  claim if @entries.is_plain() and has_distinct_changes(changes) {
    has_made(@entries, old @entries, changes)
  }

  // So a slot that had just its stale key has just its fresh one, and no other slot changes.
  claim if @entries.is_plain() and has_distinct_changes(changes) {
    every change in changes {
      if (old @entries).has_only(change.slot, change.stale) {
        @entries.has_only(change.slot, change.fresh)
      }
    }
  }

  spec all = changes
  var moves = List<Move<K>>()
  for at, change in take changes {
    invariant if @entries.is_plain() {
      every n, move in moves { move.makes(all[at - moves.size + n]) }
    }

    invariant if @entries.is_plain() and has_distinct_changes(all) {
      has_made(@entries, old @entries, all[..at - moves.size])
    }

    moves.push(@entries.plan(change))
    if moves.size == changes_at_once {
      @make(moves.take(), proof_only(all[at + 1 - changes_at_once..at + 1]))
    }
  }

  spec left = moves.size
  @make(moves, proof_only(all[all.size - left..]))
}

pub spec fn has_made<K: Key + Ordered + Copy + Owned>(
  entries: Entries<K>,
  earlier: Entries<K>,
  changes: [Change<K>],
) -> Bool {
  every entry: Entry<K> {
    entries.has(entry)
      == ((any change in changes { change.adds(entry) })
        or (earlier.has(entry) and not any change in changes { change.removes(entry) }))
  }
}

fn Draft.make(edit self, take planned: List<Move<K>>, changes: ProofOnly<List<Change<K>>>) {
  proved require planned.size == changes.size
  proved require if @entries.is_plain() {
    every at, move in planned { move.makes(changes[at]) }
  }

  claim @is_unique == old @is_unique and @entries.is_plain() == (old @entries).is_plain()
  claim if @entries.is_plain() and has_distinct_changes(changes) {
    has_made(@entries, old @entries, changes)
  }

  var moves = planned
  for edit move in moves { @entries.narrow(edit move) }
  for move in moves { @entries.fetch(move) }
  for at, move in take moves {
    invariant @entries.is_plain() == (old @entries).is_plain()
    invariant if @entries.is_plain() and has_distinct_changes(changes) {
      has_made(@entries, old @entries, changes[..at])
    }

    @remove_stale(move)
    @add_fresh(move)
  }
}

inline fn Draft.remove_stale(edit self, move: Move<K>) {
  claim @is_unique == old @is_unique and @entries.is_plain() == (old @entries).is_plain()
  claim every entry: Entry<K> {
    @entries.has(entry) == ((old @entries).has(entry) and not move.removes(entry))
  }

  @entries.remove_stale(move)
  proof if @entries.is_plain() {
    if move.stale_entry() is some(entry) {
      one_more_entry(@entries.listed(), (old @entries).listed(), entry)
    }
  }

  if @is_unique and @entries.holder_of_stale(move) is not none { @repeats -= 1 }
}

inline fn Draft.add_fresh(edit self, take move: Move<K>) {
  claim @is_unique == old @is_unique and @entries.is_plain() == (old @entries).is_plain()
  claim if @entries.is_plain() {
    every entry: Entry<K> {
      @entries.has(entry) == ((old @entries).has(entry) or move.adds(entry))
    }
  }

  spec fresh = move.fresh_entry()
  if @is_unique and @entries.holder_of_fresh(move) is not none { @repeats += 1 }
  @entries.add_fresh(move)
  proof if @entries.is_plain() {
    if fresh is some(entry) {
      one_more_entry((old @entries).listed(), @entries.listed(), entry)
    }
  }
}

pub fn Draft.breaks_uniqueness(self) -> Bool {
  claim if result { @is_unique }
  claim if @entries.is_plain() { result == (@is_unique and @entries.has_duplicates()) }

  proof repeats_are_duplicates(@entries.listed())
  @repeats > 0
}

// Returns the slots of each key that rows share in a unique index, in order of the keys.
pub fn Draft.duplicates(self) -> List<List<u32>> {
  require @is_unique

  // A packed index's count isn't proved, and a build must never fail for duplicates that it lacks.
  groups = @entries.duplicates()
  if groups.sum(slots => slots.size - 1) != @repeats { panic("the count of repeats is wrong") }
  groups
}

pub fn Draft.into_entries(take self) -> Entries<K> { take @entries }
