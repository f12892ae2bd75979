// The builder. It takes the table's lock only to fetch a batch or borrow rows, and does the rest
// without it.

part of liveindex

// Builds a queued index on the calling thread, which should be one that can be kept busy. It does
// nothing if the job has been taken, has ended or is another table's. If the calling task is
// canceled or passes its deadline, or its unit of work is stopped, the build is canceled. But a
// builder that's stopped before it has taken the job leaves it queued.
pub fn build<Row: Owned + Copy, K: Key + Ordered + Copy + Owned>(
  table: port Table<Row, K>,
  job: Job,
) uses tasks {
  // If the name's last build found duplicates, their list is waiting.
  free_garbage(table)

  var stage = Stage<Row, K>.scanning(begin_scan(table, job) else return)
  while stage is not :ended {
    // Writers are waiting during the switch, so other tasks don't get a turn then.
    if stage is not :switching(_) and not tasks.yield_now() {
      table.end_without_index(job, :canceled)
      stage = :ended
    }

    stage = next_stage(table, job, stage)
  }

  while table.leave(job) is none {}
  free_garbage(table)
}

// What a builder is told as it begins.
type Start<Row, K> { key_of: KeyOf<Row, K>, packer: Packer<K>?, slot_count: Size }

type Scan<Row, K: Owned> { key_of: KeyOf<Row, K>, found: Scanned<K> }

const samples_at_a_time = 256

// If keys are longer than this on average, copying their bytes costs more than packing saves.
const longest_usual_key = 128

// Returns none if the job isn't waiting for a builder.
inline fn begin_scan<Row: Owned + Copy, K: Key + Ordered + Copy + Owned>(
  table: port Table<Row, K>,
  job: Job,
) -> Scan<Row, K>? {
  Start { key_of, packer: any_packer, slot_count } = try table.begin(job)
  packer = any_packer else return Scan { key_of, found: Scanned<K>.new_plain() }

  // One slot from each equal part of the table, and not always from the same place in it.
  count = sample_size(slot_count)
  slots =
    List.filled_by(count, n => u32(n * (slot_count / count) + n * 7919 % (slot_count / count)))
  var sample = List<List<u8>>()
  for some_slots in slots.chunks(samples_at_a_time) {
    for key in table.sample(job, some_slots) { sample.push(packer.pack(key)) }
  }

  is_worth_packing = sample.sum(key => key.size) <= sample.size * longest_usual_key
  if not is_worth_packing { return Scan { key_of, found: Scanned<K>.new_plain() } }
  Scan { key_of, found: :packed(packer, Sorter.new(sample)) }
}

// The builder's next step, and what it has made so far.
internal type Stage<Row: Owned + Copy, K: Key + Ordered + Copy + Owned> =
  | scanning(Scan<Row, K>)
  | catching_up(Draft<K>)
  | switching(Draft<K>)
  | listing_duplicates(Draft<K>, Snapshot<Row, K>)
  | ended

// Calls the table once, so a test can put any other call between two of the builder's. This and
// `begin_scan` are inline so that laws.stet can follow them.
internal inline fn next_stage<Row: Owned + Copy, K: Key + Ordered + Copy + Owned>(
  table: port Table<Row, K>,
  job: Job,
  take stage: Stage<Row, K>,
) -> Stage<Row, K> {
  match take stage {
    :scanning(scanned) => {
      Stretch { rows, is_last } = table.scan(job) else return :ended
      var scan = scanned
      scan.found.add(rows, row => scan.key_of.call(row))
      if not is_last { return :scanning(scan) }
      :catching_up(Draft.of_scan(take scan.found, job.is_unique))
    }
    :catching_up(behind) => {
      batch = table.drain(job) else return :ended
      var unfinished = behind
      unfinished.apply(take batch.items)
      if batch.is_last { :switching(unfinished) } else { :catching_up(unfinished) }
    }
    :switching(finished) => {
      if finished.breaks_uniqueness() {
        // Listing them reads the whole index, so writers are released first.
        snapshot = table.call_off_switch(job) else return :ended
        return :listing_duplicates(finished, snapshot)
      }

      table.publish(job, finished.into_entries())
      :ended
    }
    :listing_duplicates(finished, snapshot) => {
      duplicates = snapshot.duplicates_in(finished)
      table.end_without_index(job, :duplicates(Frozen.of(duplicates)))
      :ended
    }
    :ended => :ended
  }
}
