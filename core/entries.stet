// An index's entries. There are two kinds of index. A *packed* one stores its keys as bytes. A
// *plain* one stores them as they are, and is for keys that can't be packed or are too long to gain
// by it.

import ./packed_tree { PackedTree, Target }
import ./packing { Packer }
import ./tree { Entry, Tree, is_ascending }

pub type Entries<K: Key + Ordered + Copy + Owned> = packed(Packer<K>, PackedTree) | plain(Tree<K>)

// The claims here, and those that rest on them, are about a plain index. A packed one is only
// tested to agree with it.
pub spec fn Entries.is_plain(self) -> Bool { self is :plain(_) }

pub spec fn Entries.has(self, entry: Entry<K>) -> Bool { self is :plain(tree) and tree.has(entry) }

pub spec fn Entries.listed(self) -> [Entry<K>] {
  claim is_ascending(result), every entry: Entry<K> { result.has(entry) == @has(entry) }

  if self is :plain(tree) { tree.listed() } else { [] }
}

// Whether the slot has one entry, under this key, or none if there's no key.
pub spec fn Entries.has_only(self, slot: u32, key: K?) -> Bool {
  every other: K { @has(Entry { key: other, slot }) == (key == some(other)) }
}

pub spec fn Entries.has_duplicates(self) -> Bool {
  any one: Entry<K> {
    any slot: u32 {
      slot != one.slot and @has(one) and @has(Entry { key: one.key, slot })
    }
  }
}

// What has to be done to bring one slot's entry up to date.
pub data Change<K> { slot: u32, stale: K?, fresh: K? }

pub spec fn Change.removes<K: Equal>(self, entry: Entry<K>) -> Bool {
  @slot == entry.slot and @stale == some(entry.key)
}

pub spec fn Change.adds<K: Equal>(self, entry: Entry<K>) -> Bool {
  @slot == entry.slot and @fresh == some(entry.key)
}

pub spec fn has_distinct_changes<K>(changes: [Change<K>]) -> Bool {
  every j in 0..changes.size {
    every i in 0..j { changes[i].slot != changes[j].slot }
  }
}

// A change that's on its way to being made. Taking several through `narrow`, and then through
// `fetch`, overlaps their cache misses.
pub type Move<K> { stale: Aim<K>?, fresh: Aim<K>? }

type Aim<K> = packed(Target) | plain(Entry<K>)

pub spec fn Move.stale_entry(self) -> Entry<K>? {
  if @stale is some(:plain(entry)) { entry } else { none }
}

pub spec fn Move.fresh_entry(self) -> Entry<K>? {
  if @fresh is some(:plain(entry)) { entry } else { none }
}

pub spec fn Move.removes<K: Equal>(self, entry: Entry<K>) -> Bool { @stale_entry() == some(entry) }

pub spec fn Move.adds<K: Equal>(self, entry: Entry<K>) -> Bool { @fresh_entry() == some(entry) }

pub spec fn Move.makes<K: Equal>(self, change: Change<K>) -> Bool {
  is_aim_at(@stale, change.stale, change.slot) and is_aim_at(@fresh, change.fresh, change.slot)
}

spec fn is_aim_at<K: Equal>(aim: Aim<K>?, key: K?, slot: u32) -> Bool {
  match key {
    some(wanted) => aim is some(:plain(entry)) and entry.key == wanted and entry.slot == slot
    none => aim is none
  }
}

pub fn Entries.plan(self, take change: Change<K>) -> Move<K> {
  claim if @is_plain() { result.makes(change) }

  Change { slot, stale, fresh } = take change
  Move { stale: @aim(stale, slot), fresh: @aim(fresh, slot) }
}

pub fn Entries.narrow(self, edit move: Move<K>) {
  claim if @is_plain() { identical(move, old move) }

  :packed(_, tree) = self else return
  if edit move.stale is some(:packed(target)) { tree.narrow(edit target) }
  if edit move.fresh is some(:packed(target)) { tree.narrow(edit target) }
}

pub fn Entries.fetch(self, move: Move<K>) {
  :packed(_, tree) = self else return
  if move.stale is some(:packed(target)) { tree.fetch(target) }
  if move.fresh is some(:packed(target)) { tree.fetch(target) }
}

// Each half of a move does nothing if the change has no such key.
pub fn Entries.remove_stale(edit self, move: Move<K>) {
  claim @is_plain() == (old self).is_plain()
  claim every entry: Entry<K> {
    @has(entry) == ((old self).has(entry) and not move.removes(entry))
  }

  claim every entry: Entry<K> {
    if @is_plain() and move.removes(entry) { (old self).has(entry) }
  }

  match edit self {
    :packed(_, tree) => if move.stale is some(:packed(target)) { tree.remove(target) }
    :plain(tree) => if move.stale is some(:plain(entry)) { tree.remove(entry) }
  }
}

pub fn Entries.add_fresh(edit self, take move: Move<K>) {
  claim @is_plain() == (old self).is_plain()
  claim if @is_plain() {
    every entry: Entry<K> { @has(entry) == ((old self).has(entry) or move.adds(entry)) }
  }

  claim every entry: Entry<K> {
    if move.adds(entry) { not (old self).has(entry) }
  }

  match edit self {
    :packed(_, tree) => if move.fresh is some(:packed(target)) { tree.add(target) }
    :plain(tree) => if take move.fresh is some(:plain(entry)) { tree.add(entry) }
  }
}

// These return the first slot that has one of the move's keys.
pub fn Entries.holder_of_stale(self, move: Move<K>) -> u32? { @holder_of(try move.stale) }
pub fn Entries.holder_of_fresh(self, move: Move<K>) -> u32? { @holder_of(try move.fresh) }

fn Entries.aim(self, take key: K?, slot: u32) -> Aim<K>? {
  match self {
    :packed(packer, tree) => Aim<K>.packed(tree.aim(packer.pack(try key), slot))
    :plain(_) => Aim<K>.plain(Entry { key: try take key, slot })
  }
}

fn Entries.holder_of(self, aim: Aim<K>) -> u32? {
  if self is :packed(_, tree) and aim is :packed(target) { return tree.slot_with(target) }
  if self is :plain(tree) and aim is :plain(entry) { return tree.slot_with(entry.key) }
  panic("a move is made by the index that planned it")
}

// Returns the slots of at most `limit` entries, from the key `low` in `low_slot` to the key `high`.
pub fn Entries.slots_in(
  self,
  low: read K?,
  low_slot: Size,
  high: read K?,
  limit: Size,
) -> List<u32> {
  match self {
    :packed(packer, tree) => {
      (first, last) = (low.map(key => packer.pack(key)) else [], high.map(key => packer.pack(key)))
      tree.slots_in(first, low_slot, last, limit)
    }
    :plain(tree) => tree.slots_in(low, low_slot, high, limit)
  }
}

// A plain index is proved to have the right entries, so only a packed one keeps count.
pub fn Entries.packed_size(self) -> Size? {
  if self is :packed(_, tree) { tree.size } else { none }
}

// Returns the slots of each key that rows share, in order of the keys.
pub fn Entries.duplicates(self) -> List<List<u32>> {
  claim if self is :plain(tree) { tree.has_as_duplicates(result) }

  match self {
    :packed(_, tree) => {
      var groups = Groups {}, last_key = List<u8>()
      tree.each((key, slot) => {
        groups.add(slot, has_last_key: key == last_key)
        last_key.clear()
        last_key.extend(key)
      })

      take groups.shared
    }
    :plain(tree) => tree.duplicates()
  }
}

// Collects the slots of neighbors that have one key. `first` is the first slot of the latest key.
type Groups { shared: List<List<u32>> = [], first: u32? = none }

fn Groups.add(edit self, slot: u32, has_last_key: Bool) {
  if has_last_key and @first is some(first) {
    if edit @shared.last() is some(slots) and slots[0] == first {
      slots.push(slot)
    } else {
      @shared.push([first, slot])
    }
  } else {
    @first = slot
  }
}
