// The rows that changed after a scan had passed them.
//
// A row is logged once, however often it changes, and its new key is read only when the builder
// takes the record. So the log can't outgrow the table, and a busy row costs the builder little.

import ./slot_set { SlotSet }

pub type BatchSize = Size where it >= 1

// `stale` is the key that the builder has for this slot, if it has one.
pub data Record<K> { slot: u32, stale: K? }

// Records are stored in batches, so that no write has to wait while a long list is moved.
pub type SideLog<K: Owned> {
  pub readonly batch_size: BatchSize,
  pub readonly size: Size,
  batches: Deque<List<Record<K>>>,
  slots: SlotSet,
}
  claim every batch in @batches { 1 <= batch.size <= @batch_size }
  claim @size == @batches.items().sum(batch => batch.size)

pub fn SideLog.new(batch_size: BatchSize) -> SideLog<K> {
  SideLog { batch_size, size: 0, batches: Deque(), slots: SlotSet.new() }
}

pub fn SideLog.has(self, slot: u32) -> Bool { @slots.has(slot) }

pub fn SideLog.append(edit self, take record: Record<K>) {
  require not @has(record.slot)

  @slots.add(record.slot)
  @size += 1
  if edit @batches.last() is some(batch) and batch.size < @batch_size {
    batch.push(record)
  } else {
    @batches.push_back([record])
  }
}

// Removes the oldest `batch_size` records, or all of them if there are fewer.
pub fn SideLog.take_batch(edit self) -> List<Record<K>> {
  batch = @batches.pop_front() else return []
  for record in batch { @slots.remove(record.slot) }
  @size -= batch.size
  batch
}
