// The rows that changed after a scan had passed them.
//
// A row is logged once, however often it changes, and its new key is read only when the builder
// takes the record. So the log can't outgrow the table, and a busy row costs the builder little.

import ./slot_set { SlotSet }

pub type BatchSize = Size where it >= 1

// `stale` is the key that the builder has for this slot, if it has one.
pub data Record<K> { slot: u32, stale: K? }

// Records are stored in batches, so that no write has to wait while a long list is moved.
pub type SideLog<K: Owned> {
  pub readonly batch_size: BatchSize,
  pub readonly size: Size,
  batches: Deque<List<Record<K>>>,
  slots: SlotSet,
}
  claim every batch in @batches { 1 <= batch.size <= @batch_size }
  claim @size == @batches.items().sum(batch => batch.size)

  // The set has just the slots that have records, and none of those has two.
  claim every slot: u32 {
    @slots.has(slot) == has_slot(records_in(@batches.items()), slot)
  }
  claim has_distinct_slots(records_in(@batches.items()))

spec fn records_in<K: Owned>(batches: [List<Record<K>>]) -> [Record<K>] {
  claim result.size == batches.sum(batch => batch.size)

  if batches.size == 0 { [] } else { batches[0] + records_in(batches[1..]) }
}

proof fn last_batch_is_last<K: Owned>(batches: [List<Record<K>>]) {
  require batches.size > 0
  claim identical(
    records_in(batches),
    records_in(batches[..batches.size - 1]) + batches[batches.size - 1],
  )

  if batches.size > 1 { last_batch_is_last(batches[1..]) }
}

pub spec fn has_slot<K: Owned>(records: [Record<K>], slot: u32) -> Bool {
  any record in records { record.slot == slot }
}

pub spec fn has_distinct_slots<K: Owned>(records: [Record<K>]) -> Bool {
  every j in 0..records.size {
    every i in 0..j { records[i].slot != records[j].slot }
  }
}

spec fn record_for<K: Owned>(records: [Record<K>], slot: u32) -> Record<K>? {
  claim (result is not none) == has_slot(records, slot)

  records.first_where(record => record.slot == slot)
}

// Oldest first.
pub spec fn SideLog.records(self) -> [Record<K>] {
  claim result.size == @size

  records_in(@batches.items())
}

pub spec fn SideLog.record_for(self, slot: u32) -> Record<K>? {
  claim if @size == 0 { result is none }

  record_for(@records(), slot)
}

pub fn SideLog.new(batch_size: BatchSize) -> SideLog<K> {
  claim result.size == 0 and result.batch_size == batch_size

  SideLog { batch_size, size: 0, batches: Deque(), slots: SlotSet.new() }
}

pub fn SideLog.has(self, slot: u32) -> Bool {
  claim result == (@record_for(slot) is not none)

  @slots.has(slot)
}

pub fn SideLog.append(edit self, take record: Record<K>) {
  require not @has(record.slot)
  claim identical(@records(), (old self).records() + [record])
  claim every slot: u32 {
    identical(
      @record_for(slot),
      if slot == record.slot { some(record) } else { (old self).record_for(slot) },
    )
  }

  spec before = @batches.items()
  spec added = record
  @slots.add(record.slot)
  @size += 1
  if edit @batches.last() is some(batch) and batch.size < @batch_size {
    batch.push(record)
  } else {
    @batches.push_back([record])
  }

  spec now = @batches.items()
  proof last_batch_is_last(now)
  proof if before.size > 0 { last_batch_is_last(before) }
  prove identical(
    now[..now.size - 1],
    if now.size == before.size { before[..before.size - 1] } else { before },
  )
  prove identical(records_in(now), records_in(before) + [added])
}

// Removes the oldest `batch_size` records, or all of them if there are fewer.
pub fn SideLog.take_batch(edit self) -> List<Record<K>> {
  claim identical((old self).records(), result + @records())
  claim has_distinct_slots(result)
  claim every record in result { identical((old self).record_for(record.slot), some(record)) }
  claim every slot: u32 {
    identical(
      @record_for(slot),
      if has_slot(result, slot) { none } else { (old self).record_for(slot) },
    )
  }

  batch = @batches.pop_front() else return []
  remove_all(edit @slots, batch)
  @size -= batch.size
  proof parts_share_no_slot(batch, records_in(@batches.items()))
  batch
}

fn remove_all<K: Owned>(edit slots: SlotSet, records: [Record<K>]) {
  claim every slot: u32 {
    slots.has(slot) == ((old slots).has(slot) and not has_slot(records, slot))
  }

  for record in records { slots.remove(record.slot) }
}

pub proof fn parts_share_no_slot<K: Owned>(first: [Record<K>], rest: [Record<K>]) {
  require has_distinct_slots(first + rest)
  claim has_distinct_slots(first), has_distinct_slots(rest)
  claim every slot: u32 {
    has_slot(rest, slot) == (has_slot(first + rest, slot) and not has_slot(first, slot))
  }
}
