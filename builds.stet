// The calls that create, replace, cancel and drop an index.

part of liveindex

// `key_of` runs under the table's lock for writes, ranges and some of the builder's steps. So it
// should be quick, and a panic there ends the program. The scan runs it without the lock, perhaps
// on several cores. If the builder is in a request or `tasks.isolated`, a panic in the scan only
// cancels the build.
//
// `batch_size` is the most changes that the builder takes at a time, and so has to apply during the
// switch. It scans that many rows at a time too, or more if the table is large.
pub data IndexPlan<Row, K> {
  name: Text,
  key_of: fn(Row) -> K,
  is_unique: Bool = false,
  batch_size: BatchSize = 256,
}

// An index already has this name, or an unfinished build that doesn't give way.
pub data NameInUse { name: Text }

NameInUse is Shown {
  fn text(self) -> Text { "there's already an index named {@name}" }
}

pub type ReplaceError = not_published | already_being_replaced

ReplaceError is Shown {
  fn text(self) -> Text {
    match self {
      :not_published => "there's no published index to replace"
      :already_being_replaced => "the index is already being replaced"
    }
  }
}

// Queues a build. It costs writers nothing until some thread calls `build` with the job. If none
// has by the time the calling request or thread ends, the job gives way to the next of its name.
pub fn Table.create_index(edit self, take plan: IndexPlan<Row, K>) -> Job fails NameInUse
    uses tasks {
  claim if succeeds { @has_queued(plan, result) }

  // So it never replaces an index.
  claim if any index in old @indexes { index.name == plan.name } { fails }

  // Nor is it refused for a job that gives way.
  claim if fails {
    (any index in @indexes { index.name == plan.name }) or @was_found_held(plan.name)
  }

  name = copy plan.name
  @queue_unless_refused(plan, is_replacement: false) else fail NameInUse { name }
}

// Queues a build that will take over from the published index of the plan's name. That index goes
// on serving until the switch, or for good if the build ends without one.
pub fn Table.replace_index(edit self, take plan: IndexPlan<Row, K>) -> Job fails ReplaceError
    uses tasks {
  claim if succeeds { @has_queued(plan, result) }
  claim (fails :not_published) == not any index in @indexes { index.name == plan.name }
  claim if fails :already_being_replaced { @was_found_held(plan.name) }

  is_published = @index_named(plan.name) is not none
  @queue_unless_refused(plan, is_replacement: true)
    else fail if is_published { :already_being_replaced } else { :not_published }
}

// A replacement needs its name to have a published index, and a first build needs it to have none.
// Either is refused if another build holds the name.
inline fn Table.queue_unless_refused(
  edit self,
  take plan: IndexPlan<Row, K>,
  is_replacement: Bool,
) -> Job? {
  @clear_stopped_builds()
  is_published = @index_named(plan.name) is not none
  if is_published == is_replacement and not @has_build_holding(plan.name) { return @queue(plan) }
  @discard_key_of(share(take plan.key_of))
  none
}

fn Table.queue(edit self, take plan: IndexPlan<Row, K>) -> Job {
  // A build that has begun never gives way.
  proved require every pending in @builds {
    pending.job.name != plan.name or pending.build.phase == :queued
  }

  claim @has_queued(plan, result), identical(@rows, old @rows)

  // Builds that have begun are as they were.
  claim every pending in @builds {
    pending.build.phase == :queued or any earlier in old @builds { identical(pending, earlier) }
  }

  IndexPlan { name, key_of, is_unique, batch_size } = take plan
  if @build_named(name) is some(at) { @end_build(at) }
  id = BuildId { signal: tasks.Notify.new() }
  mark = @restart_history(name, id)
  job = Job { name, is_unique, id, mark }
  build = Build.new(share(key_of), batch_size)
  @builds.push(Pending { job, build, queued_by: tasks.current_unit() })
  job
}

// Ends a build at once, and releases the writers that it holds back. Its builder returns at its
// next step. Returns false if no build has this name, as when it's already been published.
pub fn Table.cancel(edit self, name: Str) -> Bool uses tasks {
  claim result == (old @builds).any(other => other.job.name == name)
  claim identical(@rows, old @rows) and identical(@indexes, old @indexes)
  claim if result { @builds.size == old @builds.size - 1 }

  // The writers that it held are woken, and find that it's gone.
  claim every pending in old @builds {
    pending.job.name != name or (wake(pending.job.id) called and @position_of(pending.job) is none)
  }

  pending = @builds.first_where(other => other.job.name == name) else return false
  @end_without_index(pending.job, :canceled)
  true
}

// Removes a published index at once, and cancels any replacement of it. The calling thread then
// frees the index, without the table's lock. Returns false if no published index has this name, and
// a first build then goes on.
pub fn drop_index<Row: Owned + Copy, K: Key + Ordered + Copy + Owned>(
  table: port Table<Row, K>,
  name: Str,
) -> Bool uses tasks {
  was_published = table.unpublish(name)
  free_garbage(table)
  was_published
}

internal fn Table.unpublish(edit self, name: Str) -> Bool uses tasks {
  claim result == (old @indexes).any(index => index.name == name)
  claim result or identical(self, old self)
  claim every index in @indexes { index.name != name }
  claim identical(@rows, old @rows) and @has_other_indexes_of(old self, name)

  // The writers that its replacement held are woken, and find that it's gone. Other builds go on.
  claim every pending in old @builds {
    if result and pending.job.name == name {
      wake(pending.job.id) called and @position_of(pending.job) is none
    } else {
      any later in @builds { identical(later, pending) }
    }
  }

  index = @indexes.remove(@index_named(name) else return false)
  history_in(edit @histories, name).dropped = index.id
  @garbage.push(:index(Frozen.of(index)))
  _ = @cancel(name)
  true
}

// Whether the name has a build that won't give way to a new one.
fn Table.has_build_holding(self, name: Str) -> Bool {
  claim if result { @was_found_held(name) }
  claim result
    or every pending in @builds { pending.job.name != name or pending.build.phase == :queued }

  pending = @builds[@build_named(name) else return false]
  pending.build.phase != :queued or not has_ended(pending.queued_by)
}

// Claims can name this call, as they can't name std's.
fn has_ended(unit: tasks.UnitId) -> Bool { unit.has_ended() }
