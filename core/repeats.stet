// Counts the entries that have the key of an earlier one. It's only used by proofs.

import ./tree { Entry, is_ascending }

pub spec fn repeats_in<K: Key + Ordered + Copy + Owned>(entries: [Entry<K>]) -> Int {
  claim result >= 0

  last = entries.size - 1
  if last <= 0 { return 0 }
  repeats_in(entries[..last]) + Int(entries[last - 1].key == entries[last].key)
}

pub proof fn repeats_are_duplicates<K: Key + Ordered + Copy + Owned>(entries: [Entry<K>]) {
  require is_ascending(entries)
  claim (repeats_in(entries) > 0) == any j in 0..entries.size {
    any i in 0..j { entries[i].key == entries[j].key }
  }

  if entries.size > 1 { repeats_are_duplicates(entries[..entries.size - 1]) }
}

// One more entry is one more repeat, just if its key was there already.
pub proof fn one_more_entry<K: Key + Ordered + Copy + Owned>(
  fewer: [Entry<K>],
  more: [Entry<K>],
  added: Entry<K>,
) {
  require is_ascending(fewer), is_ascending(more), not fewer.has(added)
  require every entry: Entry<K> { more.has(entry) == (entry == added or fewer.has(entry)) }
  claim repeats_in(more) == repeats_in(fewer) + Int(fewer.any(entry => entry.key == added.key))

  if more.find(added) is some(at) {
    same_members_sorted(more.without(at), fewer, (one, other) => one < other)
    one_entry_less(more, at)
  }
}

proof fn one_entry_less<K: Key + Ordered + Copy + Owned>(entries: [Entry<K>], at: Int) {
  require is_ascending(entries), 0 <= at < entries.size
  claim repeats_in(entries)
    == repeats_in(entries.without(at)) + Int(
      (at > 0 and entries[at - 1].key == entries[at].key)
        or (at + 1 < entries.size and entries[at + 1].key == entries[at].key)
    )

  last = entries.size - 1
  if at < last { one_entry_less(entries[..last], at) }
}

pub proof fn same_entries<K: Key + Ordered + Copy + Owned>(one: [Entry<K>], other: [Entry<K>]) {
  require is_ascending(one), is_ascending(other)
  require every entry: Entry<K> { one.has(entry) == other.has(entry) }
  claim one == other

  prove every entry in one { other.has(entry) }
  prove every entry in other { one.has(entry) }

  same_members_sorted(one, other, (low, high) => low < high)
}
