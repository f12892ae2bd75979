// The builder. It takes the table's lock only to fetch a batch, and does the rest without it.

part of liveindex

// Builds a queued index on the calling thread, which should be one that can be kept busy. It does
// nothing if another call has already taken the job. If the calling task is canceled or passes its
// deadline, or its unit of work is stopped, the build is canceled.
pub fn build<Row: Owned + Copy, K: Key + Ordered + Copy + Owned>(
  table: port Table<Row, K>,
  job: Job,
) uses tasks {
  if not table.begin(job) { return }
  var stage = Stage<K>.scanning([])
  while stage is not :ended {
    // Writers are waiting during the switch, so other tasks don't get a turn then.
    if stage is not :switching(_) and not tasks.yield_now() {
      table.end_without_index(job, :canceled)
      return
    }

    stage = next_stage(table, job, stage)
  }
}

// The builder's next step, and what it has made so far.
type Stage<K: Key + Ordered + Copy + Owned> =
  | scanning(List<Entry<K>>)
  | catching_up(Draft<K>)
  | switching(Draft<K>)
  | listing_duplicates(Draft<K>)
  | ended

// Calls the table once, so a test can put any other call between two of the builder's.
fn next_stage<Row: Owned + Copy, K: Key + Ordered + Copy + Owned>(
  table: port Table<Row, K>,
  job: Job,
  take stage: Stage<K>,
) -> Stage<K> {
  match take stage {
    :scanning(scanned) => {
      batch = table.scan(job) else return :ended
      var entries = scanned
      entries.append(take batch.items)
      if not batch.is_last { return :scanning(entries) }
      :catching_up(Draft.of_scan(entries, job.is_unique))
    }
    :catching_up(behind) => {
      batch = table.drain(job) else return :ended
      var unfinished = behind
      for change in take batch.items { unfinished.apply(change) }
      if batch.is_last { :switching(unfinished) } else { :catching_up(unfinished) }
    }
    :switching(finished) => {
      if finished.breaks_uniqueness() {
        // Listing them reads the whole index, so writers are released first.
        table.call_off_switch(job)
        return :listing_duplicates(finished)
      }

      table.publish(job, finished.into_tree())
      :ended
    }
    :listing_duplicates(finished) => {
      table.end_without_index(job, :duplicates(Frozen.of(finished.duplicates())))
      :ended
    }
    :ended => :ended
  }
}
