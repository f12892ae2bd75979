// An in-memory table that builds new indexes while writers carry on.
//
//     locked port Listings = liveindex.Table<Listing, Int>
//
//     job = Listings.create_index(liveindex.IndexPlan { name: "price", key_of: price })
//     liveindex.build(Listings, job)             // on a thread of its own
//     liveindex.update(Listings, id, listing)    // on any other, meanwhile
//     Listings.find("price", 450_000)            // once it's published
//
// Each method of a Table runs under the table's lock, and never waits. The functions that take the
// table as a port are the ones that can wait.

pub module

part writes, removals, queries, builds, status, catalog
part builder, steps, snapshot, stopped, garbage
part terms, laws

import tasks
import ./core/build as building { Batch, Build, Stretch }
import ./core/draft { Draft, Scanned }
import ./core/entries { Change, Entries, Move, has_distinct_changes }
import ./core/key_function { KeyOf, share }
import ./core/packing { Packable, Packer }
import ./core/rows as storage { Loan, Rows, rows_ahead }
import ./core/side_log
import ./core/sorter { Sorter }
import ./core/splitters { sample_size }
import ./core/tree { Entry }

pub type RowId = storage.RowId
pub type Phase = building.Phase
pub type Progress = building.Progress
pub type BatchSize = side_log.BatchSize

// K is the type of every index's keys. For both numbers and text, use a tuple such as (Int, Text).
pub port type Table<Row: Owned + Copy, K: Key + Ordered + Copy + Owned> {
  rows: Rows<Row>,
  indexes: List<Index<Row, K>> = [],
  builds: List<Pending<Row, K>> = [],

  // Builds that have ended, until their builders come to clear up. A cancel then has nothing to
  // free, and no rows are taken back while a builder is still reading them.
  leaving: List<Pending<Row, K>> = [],

  // One for each name that has ever had a job.
  histories: Map<Text, History<K>> = Map(),

  // What the table has finished with, until a caller comes to free it without the lock.
  garbage: List<Garbage<Row, K>> = [],
}
  // No two indexes have one name, and nor do two builds.
  claim every j in 0..@indexes.size {
    every i in 0..j { @indexes[i].name != @indexes[j].name }
  }
  claim every j in 0..@builds.size {
    every i in 0..j { @builds[i].job.name != @builds[j].job.name }
  }

  // Only a write changes the rows, and only a write, a publish or a drop changes the indexes.
  claim every method except [try_write, make_write, try_remove_range, remove_rows, remove_row] {
    @rows.reads_as(old @rows)
  }
  claim every method except [
    try_write,
    make_write,
    try_remove_range,
    remove_rows,
    remove_row,
    publish,
    unpublish,
  ] { identical(@indexes, old @indexes) }

  // Only a drop leaves a published name without an index to answer its queries.
  claim every method except [unpublish] {
    every at, earlier in old @indexes {
      @indexes.get(at) is some(index) and index.name == earlier.name
    }
  }

  // Whatever else happens, each build knows which keys its builder has, so it misses no write.
  claim every method except [scan, drain, call_off_switch] {
    every pending in @builds {
      pending.build.phase == :queued
        or any earlier in old @builds { pending.continues(@rows, earlier, old @rows) }
    }
  }

  // A build never ends, or stops holding writers, without waking the tasks that wait for it. A
  // proof can't follow `begin` through its trait, so that claims instead that it does neither.
  claim every method except [begin] {
    every earlier in old @builds {
      wake(earlier.job.id) called or any pending in @builds {
        pending.job.id == earlier.job.id and pending.build.holds_all_held_by(earlier.build)
      }
    }
  }

// Tells a build from every other, on any table. Tasks that wait for the build wait on its signal.
type BuildId { signal: tasks.Notify }

// Tells an index from every other that has had its name.
type IndexId { built_by: BuildId }

// Tells one table's jobs of some name from another's. A table has no id of its own, since copies of
// an empty one would share it.
type TableMark { first_build: BuildId }

// A published index. Every write keeps it up to date.
type Index<Row: Owned + Copy, K: Key + Ordered + Copy + Owned> {
  name: Text,
  id: IndexId,
  key_of: KeyOf<Row, K>,
  is_unique: Bool,
  entries: Entries<K>,
}

// A build. If a published index has its job's name, it's a replacement of that index.
type Pending<Row: Owned + Copy, K: Key + Ordered + Copy + Owned> {
  job: Job,
  build: Build<Row, K>,
  queued_by: tasks.UnitId,
  builder: Builder? = none,
}

pub fn Table.new() -> Table<Row, K> { Table { rows: Rows.new() } }

fn Table.index_named(self, name: Str) -> Int? { @indexes.find_where(index => index.name == name) }

fn Table.build_named(self, name: Str) -> Int? {
  @builds.find_where(pending => pending.job.name == name)
}

// The id is enough to tell builds apart, but a proof only knows that their names differ.
fn Table.position_of(self, job: Job) -> Int? {
  @builds.find_where(pending => pending.job.id == job.id and pending.job.name == job.name)
}

// Every build ends here, so that no task is left waiting for it.
fn Table.end_build(edit self, at: Int) {
  pending = @builds.remove(at)
  wake(pending.job.id)
  worker = pending.builder else return @discard_key_of(pending.build.key_of)
  worker.last_wake.cancel()
  @leaving.push(pending)
}

// Claims can name this call, as they can't name std's.
fn wake(build: BuildId) { build.signal.wake_all() }
