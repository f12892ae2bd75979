// Starting builds, and the table's side of each of the builder's steps.

part of liveindex

// `key_of` runs under the table's lock, so it should be quick, and a panic in it ends the program.
// `batch_size` is the most changes that the builder takes at a time, and so has to apply during the
// switch. It scans that many rows at a time too, or more if the table is large.
pub data IndexPlan<Row, K> {
  name: Text,
  key_of: fn(Row) -> K,
  is_unique: Bool = false,
  batch_size: BatchSize = 256,
}

// Refers to one build. Pass it to `build`.
pub type Job { pub readonly name: Text, is_unique: Bool, signal: tasks.Notify, first: tasks.Notify }

// `duplicates` means that a unique build failed. It has each key that rows shared at the switch.
// Only `wait` gives `replaced`: the job has no index that serves, and a later build has its name.
pub type Status<K: Owned> =
  | building(Progress)
  | published
  | duplicates(Frozen<List<Duplicate<K>>>)
  | canceled
  | replaced
  | dropped

// Two or more rows that share a key.
pub data Duplicate<K> { key: K, rows: List<RowId> }

// An index already has this name, or an unfinished build that doesn't give way.
pub data NameInUse { name: Text }

NameInUse is Shown {
  fn text(self) -> Text { "there's already an index named {@name}" }
}

pub type ReplaceError = not_published | already_being_replaced

ReplaceError is Shown {
  fn text(self) -> Text {
    match self {
      :not_published => "there's no published index to replace"
      :already_being_replaced => "the index is already being replaced"
    }
  }
}

// Queues a build. It costs writers nothing until some thread calls `build` with the job. If none
// has by the time the calling request or thread ends, the job gives way to the next of its name.
pub fn Table.create_index(edit self, take plan: IndexPlan<Row, K>) -> Job fails NameInUse
    uses tasks {
  claim if succeeds { @has_queued(plan, result) }

  // So it never replaces an index.
  claim if any index in old @indexes { index.name == plan.name } { fails }

  // Nor is it refused for a job that gives way.
  claim if fails {
    (any index in @indexes { index.name == plan.name }) or any pending in @builds {
      pending.name == plan.name
        and (pending.build.phase != :queued or has_ended(pending.queued_by) returned false)
    }
  }

  @clear_abandoned_builds()
  if @index_named(plan.name) is not none or @has_build_holding(plan.name) {
    @discard_key_of(share(take plan.key_of))
    fail NameInUse { name: plan.name }
  }

  @queue(plan)
}

// Queues a build that will take over from the published index of the plan's name. That index goes
// on serving until the switch, or for good if the build ends without one.
pub fn Table.replace_index(edit self, take plan: IndexPlan<Row, K>) -> Job fails ReplaceError
    uses tasks {
  claim if succeeds { @has_queued(plan, result) }
  claim (fails :not_published) == not any index in @indexes { index.name == plan.name }
  claim if fails :already_being_replaced {
    any pending in @builds {
      pending.name == plan.name
        and (pending.build.phase != :queued or has_ended(pending.queued_by) returned false)
    }
  }

  @clear_abandoned_builds()
  is_published = @index_named(plan.name) is not none
  if not is_published or @has_build_holding(plan.name) {
    @discard_key_of(share(take plan.key_of))
    fail if is_published { :already_being_replaced } else { :not_published }
  }

  @queue(plan)
}

inline fn Table.queue(edit self, take plan: IndexPlan<Row, K>) -> Job {
  // A build that has begun never gives way.
  proved require every pending in @builds {
    pending.name != plan.name or pending.build.phase == :queued
  }

  IndexPlan { name, key_of, is_unique, batch_size } = take plan
  if @build_named(name) is some(at) { @end_build(at) }
  if take @failures.swap_remove(name) is some(failure) { @discard(failure) }
  _ = @dropped.swap_remove(name)
  signal = tasks.Notify.new()
  first = @series.get(name)?.first else signal
  @series[name] = Series { first, latest: signal }
  build = Build.new(share(key_of), batch_size)
  pending = Pending { name, is_unique, signal, first, build, queued_by: tasks.current_unit() }
  job = pending.job()
  @builds.push(pending)
  job
}

// Returns the status of the name's latest build, even while an older index serves, or `dropped`
// from a drop until the next build. Returns none if no index of this name was ever created.
pub fn Table.status(edit self, name: Str) -> Status<K>? uses tasks {
  @clear_abandoned_builds()
  if @dropped.has(name) { :dropped } else { @latest_status(name) }
}

fn Table.latest_status(self, name: Str) -> Status<K>? {
  if @build_named(name) is some(at) { return :building(@builds[at].build.progress(@rows)) }
  if @failures.get(name) is some(failure) { return copy failure }
  if @index_named(name) is none { none } else { :published }
}

// Ends a build at once, and releases the writers that it holds back. Its builder returns at its
// next step. Returns false if no build has this name, as when it's already been published.
pub fn Table.cancel(edit self, name: Str) -> Bool uses tasks {
  claim result == (old @builds).any(other => other.name == name)
  claim identical(@rows, old @rows) and identical(@indexes, old @indexes)
  claim if result { @builds.size == old @builds.size - 1 }

  // The writers that it held are woken, and find that it's gone.
  claim every pending in old @builds {
    pending.name != name or (wake(pending.signal) called and @position_of(pending.job()) is none)
  }

  pending = @builds.first_where(other => other.name == name) else return false
  @end_without_index(pending.job(), :canceled)
  true
}

// Removes a published index at once, and cancels any replacement of it. The calling thread then
// frees the index, without the table's lock. Returns false if no published index has this name, and
// a first build then goes on.
pub fn drop_index<Row: Owned + Copy, K: Key + Ordered + Copy + Owned>(
  table: port Table<Row, K>,
  name: Str,
) -> Bool uses tasks {
  was_published = table.unpublish(name)
  free_garbage(table)
  was_published
}

internal fn Table.unpublish(edit self, name: Str) -> Bool uses tasks {
  claim result == (old @indexes).any(index => index.name == name)
  claim result or identical(self, old self)
  claim every index in @indexes { index.name != name }
  claim identical(@rows, old @rows) and @has_other_indexes_of(old self, name)

  // The writers that its replacement held are woken, and find that it's gone. Other builds go on.
  claim every pending in old @builds {
    if result and pending.name == name {
      wake(pending.signal) called and @position_of(pending.job()) is none
    } else {
      any later in @builds { identical(later, pending) }
    }
  }

  index = @indexes.remove(@index_named(name) else return false)
  @dropped[name] = index.signal
  @garbage.push(:index(Frozen.of(index)))
  _ = @cancel(name)
  true
}

// The job was queued on a table other than the one that was asked about it.
pub data JobOfAnotherTable { name: Text }

JobOfAnotherTable is Shown {
  fn text(self) -> Text { "the job for {@name} is another table's" }
}

// Waits until the job has ended, or for at most `timeout`, and returns its status. It fails at once
// if the job is another table's.
pub fn wait<Row: Owned + Copy, K: Key + Ordered + Copy + Owned>(
  table: port Table<Row, K>,
  job: Job,
  timeout: Duration = forever,
) -> Status<K> fails JobOfAnotherTable | tasks.CancelReason uses tasks {
  is_over = job.signal.wait_until(timeout, () => not table.is_pending(job))
  if not is_over and tasks.cancel_reason() is some(reason) { fail reason }
  table.status_of(job)
}

internal fn Table.status_of(edit self, job: Job) -> Status<K> fails JobOfAnotherTable uses tasks {
  if @series.get(job.name)?.first != job.first { fail JobOfAnotherTable { name: job.name } }

  @clear_abandoned_builds()
  if @indexes.any(index => index.signal == job.signal) { return :published }
  if @dropped.get(job.name) == job.signal { return :dropped }
  if @series.get(job.name)?.latest != job.signal { return :replaced }
  @latest_status(job.name) else panic("a job that has no index is building or has failed")
}

// Returns none if the job isn't waiting for a builder.
//
// Only this method asks that K is Packable, as every type is. That's checked where the table's port
// is declared, so callers that are generic in K needn't say it.
internal fn Table.begin<Row, K: Packable>(edit self, job: Job) -> Start<Row, K>? uses tasks {
  claim @builds.size == old @builds.size
  claim every n, pending in @builds {
    pending.signal == (old @builds)[n].signal
      and pending.build.holds_all_held_by((old @builds)[n].build)
      and (old @builds)[n].build.holds_all_held_by(pending.build)
  }

  at = try @position_of(job)
  edit pending = @builds[at]
  if not pending.build.begin() { return none }
  pending.builder = Builder { unit: tasks.current_unit(), last_wake: job.signal.wake_one_at_end() }
  Start { key_of: pending.build.key_of, packer: Packer<K>.of_type(), slot_count: @rows.slot_count }
}

// Returns the keys of the rows that are in any of these slots.
internal fn Table.sample(self, job: Job, slots: [u32]) -> List<K> {
  build = @builds[@position_of(job) else return []].build
  for slot in slots { @rows.prefetch(slot) }
  slots.filter_map(slot => @rows.in_slot(slot).map(row => build.key_of.call(row)))
}

// This and the builder's other steps return none if the build has ended.
internal fn Table.scan(edit self, job: Job) -> Stretch<Row>? uses tasks {
  claim (result is none) == ((old self).position_of(job) is none)
  claim @has_other_builds_of(old self, job)
  claim if result is some(stretch) {
    @has_moved_on(old self, job, if stretch.is_last { :sorting } else { :scanning })
  }

  claim if result is some(stretch) {
    every slot: u32 {
      if stretch.rows.start <= slot < stretch.rows.end { (old self).key_given(job, slot) is none }
    }
  }

  claim if result is some(stretch) {
    every slot: u32 {
      @key_given(job, slot)
        == if stretch.rows.start <= slot < stretch.rows.end {
          @key_in(job, stretch.rows.row_at(slot))
        } else {
          (old self).key_given(job, slot)
        }
    }
  }

  at = try @position_of(job)
  @builds[at].wake_held_writers()
  @builds[at].build.scan(edit @rows)
}

internal fn Table.drain(edit self, job: Job) -> Batch<Change<K>>? uses tasks {
  claim (result is none) == ((old self).position_of(job) is none)
  claim @has_other_builds_of(old self, job)
  claim if result is some(batch) {
    @has_moved_on(old self, job, if batch.is_last { :switching } else { :catching_up })
      and has_distinct_changes(batch.items)
  }

  claim if result is some(batch) {
    (every change in batch.items {
      change.stale == (old self).key_given(job, change.slot)
        and change.fresh == @key_given(job, change.slot)
    })
      and every slot: u32 {
        (any change in batch.items { change.slot == slot })
          or @key_given(job, slot) == (old self).key_given(job, slot)
      }
  }

  // The lock is held for one batch of changes, and for taking back about as many.
  claim if result is some(batch) and (old self).position_of(job) is some(at) {
    batch.items.size <= (old @builds)[at].build.batch_size()
      and (old @rows).waiting() - @rows.waiting() < (old @builds)[at].build.batch_size() + 4096
  }

  // With its last batch, the builder has been given every live row's key, and no other.
  claim if result is some(batch) and batch.is_last {
    every slot: u32 { @key_given(job, slot) == @key_in(job, @rows.row_at(slot)) }
  }

  at = try @position_of(job)
  @builds[at].wake_held_writers()
  _ = @builds[at].build.return_rows(edit @rows)
  @builds[at].build.drain(@rows)
}

internal fn Table.publish(edit self, job: Job, take entries: Entries<K>) uses tasks {
  // If plain entries are the keys that the builder was given, there's exactly one for each live
  // row.
  claim if (old self).position_of(job) is some(at) {
    @index_for(job.name) is some(index)
      and @has_other_indexes_of(old self, job.name)
      and index.signal == job.signal
      and index.is_unique == job.is_unique
      and identical(index.entries, entries)
      and identical(index.key_of, (old @builds)[at].build.key_of)
      and (index.is_exact(@rows)
        or not ((old @builds)[at].build.phase == :switching and (old self).has_given(job, entries)))
  } else {
    identical(@indexes, old @indexes)
  }

  at = @position_of(job) else {
    @garbage.push(:entries(Frozen.of(entries)))
    return
  }

  if entries.packed_size() is some(size) and size != @rows.size {
    panic("the index has lost or gained an entry")
  }

  key_of = @builds[at].build.key_of
  index = Index { name: job.name, signal: job.signal, key_of, is_unique: job.is_unique, entries }
  if @index_named(job.name) is some(place) {
    @garbage.push(:index(Frozen.of(replace(edit @indexes[place], index))))
  } else {
    @indexes.push(index)
  }

  @end_build(at)
}

internal fn Table.call_off_switch(edit self, job: Job) -> Snapshot<Row, K>? uses tasks {
  claim @has_other_builds_of(old self, job)
  claim (result is none) == ((old self).position_of(job) is none)
  claim if result is not none { @has_moved_on(old self, job, :listing_duplicates) }
  claim if result is some(snapshot) {
    @position_of(job) is some(at) and identical(snapshot.key_of, @builds[at].build.key_of)
  }

  claim if result is some(snapshot) {
    snapshot.rows.start == 0
      and snapshot.rows.end == @rows.slot_count
      and snapshot.rows.is_from(@rows)
  }

  at = try @position_of(job)
  wake(job.signal)
  edit build = @builds[at].build
  Snapshot { rows: build.call_off_switch(edit @rows), key_of: build.key_of }
}

internal fn Table.end_without_index(edit self, job: Job, take status: Status<K>) uses tasks {
  claim if (old self).position_of(job) is not none {
    identical(@failures.get(job.name), some(status))
  }

  at = @position_of(job) else return @discard(status)
  @end_build(at)
  @failures[job.name] = status
}

// A builder calls this after its build has ended, until it gets the build to drop.
internal fn Table.leave(edit self, job: Job) -> Build<Row, K>? uses tasks {
  claim any pending in old @leaving {
    pending.signal == job.signal
      and (old @rows).waiting() - @rows.waiting() < pending.build.batch_size() + 4096
  }

  at = @leaving.find_where(pending => pending.signal == job.signal)
    else panic("a builder leaves once")
  if not @leaving[at].build.return_rows(edit @rows) { return none }
  take @leaving.swap_remove(at).build
}

// Every build ends here, so that no task is left waiting for it.
fn Table.end_build(edit self, at: Int) {
  pending = @builds.remove(at)
  wake(pending.signal)
  worker = pending.builder else return @discard_key_of(pending.build.key_of)
  worker.last_wake.cancel()
  @leaving.push(pending)
}

// Also does what a builder that was stopped would have done as it left.
fn Table.clear_abandoned_builds(edit self) {
  @cancel_abandoned_builds()
  while @leaving.find_where(pending => pending.is_abandoned()) is some(at) {
    if @leaving[at].build.return_rows(edit @rows) {
      @discard_key_of(@leaving.swap_remove(at).build.key_of)
    }
  }
}

fn Table.cancel_abandoned_builds(edit self) {
  claim every pending in @builds {
    any earlier in old @builds { identical(pending, earlier) }
  }

  claim every earlier in old @builds {
    has_stopped(earlier.builder) returned true
      or any pending in @builds { identical(pending, earlier) }
  }

  while @builds.first_where(pending => pending.is_abandoned()) is some(abandoned) {
    @end_without_index(abandoned.job(), :canceled)
  }
}

internal fn Table.is_holding_writers(edit self, job: Job, count: Size) -> Bool uses tasks {
  claim if (old self).position_of(job) is none { not result }

  @cancel_abandoned_builds()
  @position_of(job) is some(at) and @builds[at].build.is_holding_writers(count)
}

internal fn Table.is_pending(edit self, job: Job) -> Bool uses tasks {
  @cancel_abandoned_builds()
  @position_of(job) is not none
}

fn Table.index_named(self, name: Str) -> Int? { @indexes.find_where(index => index.name == name) }

fn Table.build_named(self, name: Str) -> Int? { @builds.find_where(other => other.name == name) }

// Whether the name has a build that won't give way to a new one.
fn Table.has_build_holding(self, name: Str) -> Bool {
  pending = @builds[@build_named(name) else return false]
  pending.build.phase != :queued or not has_ended(pending.queued_by)
}

// The signal is enough to tell builds apart, but a proof only knows that their names differ.
fn Table.position_of(self, job: Job) -> Int? {
  @builds.find_where(pending => pending.signal == job.signal and pending.name == job.name)
}

// Each batch may let them go on. They can't look until the lock is free, so they see its effect.
// A range removal may be held even while there's room for a single write.
fn Pending.wake_held_writers(self) {
  if @build.is_slowing_writers() { wake(@signal) }
}

// Claims can name these calls, as they can't name std's.
fn wake(signal: tasks.Notify) { signal.wake_all() }
fn has_ended(unit: tasks.UnitId) -> Bool { unit.has_ended() }

fn Pending.is_abandoned(self) -> Bool { has_stopped(@builder) }

fn has_stopped(builder: Builder?) -> Bool { builder is some(worker) and worker.unit.has_ended() }

fn Pending.job(self) -> Job {
  Job { name: @name, is_unique: @is_unique, signal: @signal, first: @first }
}
