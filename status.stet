// A job's status, and waiting for it to end.

part of liveindex

// Refers to one build. Pass it to `build`.
pub type Job { pub readonly name: Text, is_unique: Bool, id: BuildId, mark: TableMark }

// The id that the job's index has, if it's published.
fn Job.index_id(self) -> IndexId { IndexId { built_by: @id } }

// `duplicates` means that a unique build failed. It has each key that rows shared at the switch.
// Only `wait` gives `replaced`: the job has no index that serves, and a later build has its name.
pub type Status<K: Owned> =
  | building(Progress)
  | published
  | duplicates(Frozen<List<Duplicate<K>>>)
  | canceled
  | replaced
  | dropped

// Two or more rows that share a key.
pub data Duplicate<K> { key: K, rows: List<RowId> }

// Returns the status of the name's latest build, even while an older index serves, or `dropped`
// from a drop until the next build. Returns none if no index of this name was ever created.
pub fn Table.status(edit self, name: Str) -> Status<K>? uses tasks {
  @clear_stopped_builds()
  if @dropped.has(name) { :dropped } else { @latest_status(name) }
}

fn Table.latest_status(self, name: Str) -> Status<K>? {
  if @build_named(name) is some(at) { return :building(@builds[at].build.progress(@rows)) }
  if @failures.get(name) is some(failure) { return copy failure }
  if @index_named(name) is none { none } else { :published }
}

// The job was queued on a table other than the one that was asked about it.
pub data JobOfAnotherTable { name: Text }

JobOfAnotherTable is Shown {
  fn text(self) -> Text { "the job for {@name} is another table's" }
}

// Waits until the job has ended, or for at most `timeout`, and returns its status. It fails at once
// if the job is another table's.
pub fn wait<Row: Owned + Copy, K: Key + Ordered + Copy + Owned>(
  table: port Table<Row, K>,
  job: Job,
  timeout: Duration = forever,
) -> Status<K> fails JobOfAnotherTable | tasks.CancelReason uses tasks {
  is_over = job.id.signal.wait_until(timeout, () => not table.is_pending(job))
  if not is_over and tasks.cancel_reason() is some(reason) { fail reason }
  table.status_of(job)
}

internal fn Table.status_of(edit self, job: Job) -> Status<K> fails JobOfAnotherTable uses tasks {
  if @series.get(job.name)?.mark != job.mark { fail JobOfAnotherTable { name: job.name } }

  @clear_stopped_builds()
  if @indexes.any(index => index.id == job.index_id()) { return :published }
  if @dropped.get(job.name) == job.index_id() { return :dropped }
  if @series.get(job.name)?.latest != job.id { return :replaced }
  @latest_status(job.name) else panic("a job that has no index is building or has failed")
}

internal fn Table.is_pending(edit self, job: Job) -> Bool uses tasks {
  @cancel_stopped_builds()
  @position_of(job) is not none
}
