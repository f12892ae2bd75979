// The builder. It takes the table's lock only to fetch a batch or borrow rows, and does the rest
// without it.

part of liveindex

// Builds a queued index on the calling thread, which should be one that can be kept busy. It does
// nothing if another call has already taken the job. If the calling task is canceled or passes its
// deadline, or its unit of work is stopped, the build is canceled.
pub fn build<Row: Owned + Copy, K: Key + Ordered + Copy + Owned>(
  table: port Table<Row, K>,
  job: Job,
) uses tasks {
  var stage = Stage<Row, K>.scanning(begin_scan(table, job) else return)
  while stage is not :ended {
    // Writers are waiting during the switch, so other tasks don't get a turn then.
    if stage is not :switching(_) and not tasks.yield_now() {
      table.end_without_index(job, :canceled)
      stage = :ended
    }

    stage = next_stage(table, job, stage)
  }

  while table.leave(job) is none {}
}

// What a builder is told as it begins.
type Start<Row, K> { key_of: fn(Row) -> K, packer: Packer<K>?, slot_count: Size }

type Scan<Row, K: Owned> { key_of: fn(Row) -> K, found: Scanned<K> }

const samples_at_a_time = 256

// If keys are longer than this on average, copying their bytes costs more than packing saves.
const longest_usual_key = 128

// Returns none if the job isn't waiting for a builder.
inline fn begin_scan<Row: Owned + Copy, K: Key + Ordered + Copy + Owned>(
  table: port Table<Row, K>,
  job: Job,
) -> Scan<Row, K>? {
  Start { key_of, packer: any_packer, slot_count } = try table.begin(job)
  packer = any_packer else return Scan { key_of, found: Scanned<K>.unpacked() }

  // One slot from each equal part of the table, and not always from the same place in it.
  count = sample_size(slot_count)
  slots =
    List.filled_by(count, n => u32(n * (slot_count / count) + n * 7919 % (slot_count / count)))
  var sample = List<List<u8>>()
  for some_slots in slots.chunks(samples_at_a_time) {
    for key in table.sample(job, some_slots) { sample.push(packer.pack(key)) }
  }

  is_worth_packing = sample.sum(key => key.size) <= sample.size * longest_usual_key
  if not is_worth_packing { return Scan { key_of, found: Scanned<K>.unpacked() } }
  Scan { key_of, found: :packed(packer, Sorter.new(sample)) }
}

// The table as it was when a switch was called off.
type Snapshot<Row: Owned + Copy, K: Owned> { rows: Loan<Row>, key_of: fn(Row) -> K }

spec fn Snapshot.key_at<Row, K: Copy>(self, slot: u32) -> K? {
  if @rows.row_at(slot) is some(row) { @key_of(row) } else { none }
}

// Whether the duplicate names two or more rows, and they're just the ones that have its key.
spec fn Snapshot.has_duplicate<Row, K: Equal + Copy>(self, duplicate: Duplicate<K>) -> Bool {
  duplicate.rows.size >= 2
    and (every at in 1..duplicate.rows.size {
      duplicate.rows[at - 1].slot < duplicate.rows[at].slot
    })
    and every id: RowId {
      duplicate.rows.has(id) == (@rows.has(id) and @key_at(id.slot) == some(duplicate.key))
    }
}

// Whether these are all duplicates, and no key that two rows share is left out.
spec fn Snapshot.has_as_duplicates<Row, K: Equal + Copy>(self, duplicates: [Duplicate<K>]) -> Bool {
  (every duplicate in duplicates { @has_duplicate(duplicate) }) and every one: u32 {
    every other: u32 {
      if one != other and @key_at(one) is some(key) and @key_at(other) == some(key) {
        any duplicate in duplicates { duplicate.key == key }
      }
    }
  }
}

fn Snapshot.duplicates_in<Row, K: Key + Ordered + Copy + Owned>(
  self,
  draft: Draft<K>,
) -> List<Duplicate<K>> {
  spec is_exact = draft.entries.is_plain()
    and every slot: u32 { draft.entries.has_only(slot, @key_at(slot)) }
  claim if is_exact { @has_as_duplicates(result) }

  groups = draft.duplicates()
  var duplicates = List<Duplicate<K>>()
  for at, slots in groups {
    invariant duplicates.size == at
    invariant every n, duplicate in duplicates { @names(duplicate, groups[n]) }

    duplicates.push(@duplicate_in(slots))
  }

  proof if is_exact and draft.entries is :plain(tree) {
    prove every n in 0..groups.size { tree.is_group(duplicates[n].key, groups[n]) } by {
      prove tree.has(Entry { key: duplicates[n].key, slot: groups[n][0] })
      prove groups[n].has(groups[n][0])
    }

    prove every n in 0..groups.size { @has_duplicate(duplicates[n]) } by {
      names_a_group(self, duplicates[n], groups[n])
    }

    prove every slot: u32 {
      if @key_at(slot) is some(key) { tree.has(Entry { key, slot }) }
    }

    prove every n in 0..groups.size {
      every key: K {
        if tree.is_group(key, groups[n]) { duplicates[n].key == key }
      }
    } by {
      prove groups[n].has(groups[n][0])
    }
  }

  duplicates
}

spec fn Snapshot.names<Row, K: Equal + Copy>(self, duplicate: Duplicate<K>, slots: [u32]) -> Bool {
  slots.size > 0
    and @key_at(slots[0]) == some(duplicate.key)
    and duplicate.rows.size == slots.size
    and every at, id in duplicate.rows { id.slot == slots[at] and @rows.has(id) }
}

proof fn names_a_group<Row: Owned + Copy, K: Key + Ordered + Copy + Owned>(
  snapshot: Snapshot<Row, K>,
  duplicate: Duplicate<K>,
  slots: [u32],
) {
  require snapshot.names(duplicate, slots), slots.size >= 2
  require every at in 1..slots.size { slots[at - 1] < slots[at] }
  require every slot: u32 {
    slots.has(slot) == (snapshot.key_at(slot) == some(duplicate.key))
  }

  claim snapshot.has_duplicate(duplicate)
}

fn Snapshot.duplicate_in<Row, K: Equal + Copy>(self, slots: [u32]) -> Duplicate<K> {
  claim @names(result, slots)

  key = @key_of(@rows.row_in(slots[0]).1)
  Duplicate { key, rows: slots.map(slot => @rows.row_in(slot).0) }
}

// The builder's next step, and what it has made so far.
type Stage<Row: Owned + Copy, K: Key + Ordered + Copy + Owned> =
  | scanning(Scan<Row, K>)
  | catching_up(Draft<K>)
  | switching(Draft<K>)
  | listing_duplicates(Draft<K>, Snapshot<Row, K>)
  | ended

// Calls the table once, so a test can put any other call between two of the builder's.
inline fn next_stage<Row: Owned + Copy, K: Key + Ordered + Copy + Owned>(
  table: port Table<Row, K>,
  job: Job,
  take stage: Stage<Row, K>,
) -> Stage<Row, K> {
  match take stage {
    :scanning(scanned) => {
      Stretch { rows, is_last } = table.scan(job) else return :ended
      var scan = scanned
      scan.found.add(rows, row => scan.key_of(row))
      if not is_last { return :scanning(scan) }
      :catching_up(Draft.of_scan(take scan.found, job.is_unique))
    }
    :catching_up(behind) => {
      batch = table.drain(job) else return :ended
      var unfinished = behind
      unfinished.apply(take batch.items)
      if batch.is_last { :switching(unfinished) } else { :catching_up(unfinished) }
    }
    :switching(finished) => {
      if finished.breaks_uniqueness() {
        // Listing them reads the whole index, so writers are released first.
        snapshot = table.call_off_switch(job) else return :ended
        return :listing_duplicates(finished, snapshot)
      }

      table.publish(job, finished.into_entries())
      :ended
    }
    :listing_duplicates(finished, snapshot) => {
      duplicates = snapshot.duplicates_in(finished)
      table.end_without_index(job, :duplicates(Frozen.of(duplicates)))
      :ended
    }
    :ended => :ended
  }
}
