// The builder. It takes the table's lock only to fetch a batch, and does the rest without it.

part of liveindex

// Builds a queued index on the calling thread, which should be one that can be kept busy. It does
// nothing if another call has already taken the job. If the calling task is canceled or passes its
// deadline, or its unit of work is stopped, the build is canceled.
pub fn build<Row: Owned + Copy, K: Key + Ordered + Copy + Owned>(
  table: port Table<Row, K>,
  job: Job,
) uses tasks {
  var stage = Stage<Row, K>.scanning(table.begin(job) else return)
  while stage is not :ended {
    // Writers are waiting during the switch, so other tasks don't get a turn then.
    if stage is not :switching(_) and not tasks.yield_now() {
      table.end_without_index(job, :canceled)
      stage = :ended
    }

    stage = next_stage(table, job, stage)
  }

  while table.leave(job) is none {}
}

// What the scan has found so far.
type Scan<Row, K> { key_of: fn(Row) -> K, entries: List<Entry<K>> = [] }

// The table as it was when a switch was called off.
type Snapshot<Row: Owned + Copy, K: Owned> { rows: Loan<Row>, key_of: fn(Row) -> K }

fn Snapshot.duplicate_in(self, slots: [u32]) -> Duplicate<K> {
  key = @key_of(@rows.row_in(slots[0]).1)
  Duplicate { key, rows: slots.map(slot => @rows.row_in(slot).0) }
}

// The builder's next step, and what it has made so far.
type Stage<Row: Owned + Copy, K: Key + Ordered + Copy + Owned> =
  | scanning(Scan<Row, K>)
  | catching_up(Draft<K>)
  | switching(Draft<K>)
  | listing_duplicates(Draft<K>, Snapshot<Row, K>)
  | ended

// Calls the table once, so a test can put any other call between two of the builder's.
fn next_stage<Row: Owned + Copy, K: Key + Ordered + Copy + Owned>(
  table: port Table<Row, K>,
  job: Job,
  take stage: Stage<Row, K>,
) -> Stage<Row, K> {
  match take stage {
    :scanning(scanned) => {
      Stretch { rows, is_last } = table.scan(job) else return :ended
      var scan = scanned
      rows.each_row(rows.start, rows.end, (id, row) => {
        scan.entries.push(Entry { key: scan.key_of(row), slot: id.slot })
      })

      if not is_last { return :scanning(scan) }
      :catching_up(Draft.of_scan(take scan.entries, job.is_unique))
    }
    :catching_up(behind) => {
      batch = table.drain(job) else return :ended
      var unfinished = behind
      for change in take batch.items { unfinished.apply(change) }
      if batch.is_last { :switching(unfinished) } else { :catching_up(unfinished) }
    }
    :switching(finished) => {
      if finished.breaks_uniqueness() {
        // Listing them reads the whole index, so writers are released first.
        snapshot = table.call_off_switch(job) else return :ended
        return :listing_duplicates(finished, snapshot)
      }

      table.publish(job, finished.into_tree())
      :ended
    }
    :listing_duplicates(finished, snapshot) => {
      duplicates = finished.duplicates().map(slots => snapshot.duplicate_in(slots))
      table.end_without_index(job, :duplicates(Frozen.of(duplicates)))
      :ended
    }
    :ended => :ended
  }
}
