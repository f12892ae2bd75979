// A job's status, and waiting for it to end.

part of liveindex

// Refers to one build. Pass it to `build`.
pub type Job { pub readonly name: Text, is_unique: Bool, id: BuildId, mark: TableMark }

// The id that the job's index has, if it's published.
fn Job.index_id(self) -> IndexId { IndexId { built_by: @id } }

// `duplicates` means that a unique build failed. It has each key that rows shared at the switch.
// Only `wait` gives `replaced`: the job has no index that serves, and a later build has its name.
pub type Status<K: Owned> =
  | building(Progress)
  | published
  | duplicates(Frozen<List<Duplicate<K>>>)
  | canceled
  | replaced
  | dropped

// Two or more rows that share a key.
pub data Duplicate<K> { key: K, rows: List<RowId> }

// What a table remembers of a name, besides any index or build that it has now. Each job that's
// queued starts it afresh, with the same mark.
type History<K: Owned> {
  mark: TableMark,

  // The name's latest build, if that ended without an index.
  failed: (BuildId, Failure<K>)? = none,

  // The name's index, if that has been dropped since the latest build was queued.
  dropped: IndexId? = none,
}

type Failure<K: Owned> = canceled | duplicates(Frozen<List<Duplicate<K>>>)

fn Failure.status(self) -> Status<K> {
  match self {
    :canceled => :canceled
    :duplicates(list) => :duplicates(list)
  }
}

// The name's status while it has no build.
fn History.status(self) -> Status<K> {
  match (@dropped, @failed) {
    (some(_), _) => :dropped
    (none, some((_, failure))) => failure.status()
    (none, none) => :published
  }
}

// Starts the name's history afresh for a new build, and returns the mark for its job.
fn Table.restart_history(edit self, name: Str, build: BuildId) -> TableMark {
  edit history = @histories.get_or_insert(name, History { mark: TableMark { first_build: build } })
  earlier = replace(edit history, History { mark: history.mark })
  if earlier.failed is some((_, failure)) { @discard(failure) }
  earlier.mark
}

fn history_in<K: Owned>(histories: Map<Text, History<K>>, name: Str) -> edit History<K> {
  histories.get(name) else panic("a name that has had a job has a history")
}

// Returns the status of the name's latest build, even while an older index serves, or `dropped`
// from a drop until the next build. Returns none if no index of this name was ever created.
pub fn Table.status(edit self, name: Str) -> Status<K>? uses tasks {
  @clear_stopped_builds()
  at = @build_named(name) else return @histories.get(name).map(history => history.status())
  :building(@builds[at].build.progress(@rows))
}

// The job was queued on a table other than the one that was asked about it.
pub data JobOfAnotherTable { name: Text }

JobOfAnotherTable is Shown {
  fn text(self) -> Text { "the job for {@name} is another table's" }
}

// Waits until the job has ended, or for at most `timeout`, and returns its status. It fails at once
// if the job is another table's.
pub fn wait<Row: Owned + Copy, K: Key + Ordered + Copy + Owned>(
  table: port Table<Row, K>,
  job: Job,
  timeout: Duration = forever,
) -> Status<K> fails JobOfAnotherTable | tasks.CancelReason uses tasks {
  is_over = job.id.signal.wait_until(timeout, () => not table.is_pending(job))
  if not is_over and tasks.cancel_reason() is some(reason) { fail reason }
  table.status_of(job)
}

internal fn Table.status_of(edit self, job: Job) -> Status<K> fails JobOfAnotherTable uses tasks {
  if @histories.get(job.name)?.mark != job.mark { fail JobOfAnotherTable { name: job.name } }

  @clear_stopped_builds()
  history = history_in(@histories, job.name)

  // A job is in at most one of these places, so their order doesn't matter.
  if @position_of(job) is some(at) { return :building(@builds[at].build.progress(@rows)) }
  if @indexes.any(index => index.id == job.index_id()) { return :published }
  if history.dropped == job.index_id() { return :dropped }
  if history.failed is some((build, failure)) and build == job.id { return failure.status() }
  :replaced
}

internal fn Table.is_pending(edit self, job: Job) -> Bool uses tasks {
  @cancel_stopped_builds()
  @position_of(job) is not none
}
