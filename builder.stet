// The builder. It takes the table's lock only to fetch a batch, and does the rest without it.

part of liveindex

// Builds a queued index on the calling thread, which should be one that can be kept busy. It does
// nothing if another call has already taken the job.
pub fn build<Row: Owned + Copy, K: Key + Ordered + Copy + Owned>(
  table: port Table<Row, K>,
  job: Job,
) uses tasks {
  if not table.begin(job) { return }
  var stage = Stage<K>.scanning([])
  while stage is not :ended {
    _ = tasks.yield_now()
    stage = next_stage(table, job, stage)
  }
}

// The builder's next step, and what it has made so far.
type Stage<K: Key + Ordered + Copy + Owned> =
  | scanning(List<Entry<K>>)
  | catching_up(Tree<K>)
  | switching(Tree<K>)
  | ended

// Calls the table once, so a test can put any other call between two of the builder's.
fn next_stage<Row: Owned + Copy, K: Key + Ordered + Copy + Owned>(
  table: port Table<Row, K>,
  job: Job,
  take stage: Stage<K>,
) -> Stage<K> {
  match take stage {
    :scanning(scanned) => {
      batch = table.scan(job) else return :ended
      var entries = scanned
      entries.append(take batch.items)
      if not batch.is_last { return :scanning(entries) }

      // The scan went in order of ids and the sort is stable, so only keys have to be compared.
      entries.sort_by(entry => entry.key)
      :catching_up(Tree.of_sorted(entries))
    }
    :catching_up(behind) => {
      batch = table.drain(job) else return :ended
      var entries = behind
      for change in take batch.items {
        if change.stale is some(stale) { entries.remove(stale) }
        if take change.fresh is some(fresh) { entries.add(fresh) }
      }

      if batch.is_last { :switching(entries) } else { :catching_up(entries) }
    }
    :switching(entries) => {
      table.publish(job, entries)
      :ended
    }
    :ended => :ended
  }
}
