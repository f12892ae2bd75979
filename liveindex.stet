// An in-memory table that builds new indexes while writers carry on.
//
//     locked port Listings = liveindex.Table<Listing, Int>
//
//     job = Listings.create_index(liveindex.IndexPlan { name: "price", key_of: price })
//     liveindex.build(Listings, job)             // on a thread of its own
//     liveindex.update(Listings, id, listing)    // on any other, meanwhile
//     Listings.find("price", 450_000)            // once it's published
//
// Each method of a Table runs under the table's lock, and never waits. The functions that take the
// table as a port are the ones that can wait.

pub module

part writes, queries, builds, builder, laws

import tasks
import ./core/build as building { Batch, Build, Stretch }
import ./core/draft { Draft, Scanned }
import ./core/entries { Change, Entries, Move, has_distinct_changes }
import ./core/packing { Packable, Packer }
import ./core/rows as storage { Loan, Rows, rows_ahead }
import ./core/side_log
import ./core/sorter { Sorter }
import ./core/splitters { sample_size }
import ./core/tree { Entry }

pub type RowId = storage.RowId
pub type Phase = building.Phase
pub type Progress = building.Progress
pub type BatchSize = side_log.BatchSize

// K is the type of every index's keys. For both numbers and text, use a tuple such as (Int, Text).
pub port type Table<Row: Owned + Copy, K: Key + Ordered + Copy + Owned> {
  rows: Rows<Row>,
  indexes: List<Index<Row, K>> = [],
  builds: List<Pending<Row, K>> = [],

  // Builds that have ended, until their builders come to clear up. A cancel then has nothing to
  // free, and no rows are taken back while a builder is still reading them.
  leaving: List<Pending<Row, K>> = [],

  // How the latest build of each name ended, if that was without an index.
  failures: Map<Text, Status<K>> = Map(),
}
  // No two builds have one name.
  claim every j in 0..@builds.size {
    every i in 0..j { @builds[i].name != @builds[j].name }
  }

  // Only a write changes the rows, and only a write or a publish changes the indexes.
  claim every method except [try_write] { @rows.reads_as(old @rows) }
  claim every method except [try_write, publish] { identical(@indexes, old @indexes) }

  // Whatever else happens, each build knows which keys its builder has, so it misses no write.
  claim every method except [scan, drain, call_off_switch] {
    every pending in @builds {
      pending.build.phase == :queued
        or any earlier in old @builds { pending.continues(@rows, earlier, old @rows) }
    }
  }

  // A build never ends, or stops holding writers, without waking the tasks that wait for it. A
  // proof can't follow `begin` through its trait, so that claims instead that it does neither.
  claim every method except [begin] {
    every earlier in old @builds {
      wake(earlier.signal) called or any pending in @builds {
        pending.signal == earlier.signal
          and (pending.build.is_holding_writers() or not earlier.build.is_holding_writers())
      }
    }
  }

spec fn Table.has_other_builds_of(self, earlier: Table<Row, K>, job: Job) -> Bool {
  @builds.size == earlier.builds.size and every at, pending in @builds {
    at == earlier.position_of(job) or pending.continues(@rows, earlier.builds[at], earlier.rows)
  }
}

// Whether the job's build is the one that it was, and is now in this phase.
spec fn Table.has_moved_on(self, earlier: Table<Row, K>, job: Job, phase: Phase) -> Bool {
  @position_of(job) is some(at)
    and earlier.position_of(job) == at
    and @builds[at].build.phase == phase
    and identical(@builds[at].build.key_of, earlier.builds[at].build.key_of)
}

// The key that this job's builder has been given for a slot.
spec fn Table.key_given(self, job: Job, slot: u32) -> K? {
  @builds[try @position_of(job)].build.key_given_in(@rows, slot)
}

spec fn Table.has_given(self, job: Job, entries: Entries<K>) -> Bool {
  entries.is_plain() and every slot: u32 { entries.has_only(slot, @key_given(job, slot)) }
}

spec fn Table.key_in(self, job: Job, row: Row?) -> K? {
  @builds[try @position_of(job)].build.key_in(row)
}

spec fn Pending.continues(
  self,
  rows: Rows<Row>,
  earlier: Pending<Row, K>,
  earlier_rows: Rows<Row>,
) -> Bool {
  @name == earlier.name
    and @signal == earlier.signal
    and @is_unique == earlier.is_unique
    and identical(@build.key_of, earlier.build.key_of)
    and (@build.phase == earlier.build.phase or earlier.build.phase == :queued)
    and every slot: u32 {
      @build.key_given_in(rows, slot) == earlier.build.key_given_in(earlier_rows, slot)
    }
}

// A published index. Every write keeps it up to date.
type Index<Row: Owned + Copy, K: Key + Ordered + Copy + Owned> {
  name: Text,
  key_of: fn(Row) -> K,
  is_unique: Bool,
  entries: Entries<K>,
}

// Whether there's one entry for each live row, under its key, and no other.
spec fn Index.is_exact(self, rows: Rows<Row>) -> Bool {
  @entries.is_plain() and every slot: u32 { @entries.has_only(slot, @key_in(rows.row_at(slot))) }
}

spec fn Index.key_in(self, row: Row?) -> K? {
  if row is some(live) { @key_of(live) } else { none }
}

// A build. Tasks wait on `signal`, which also tells this build from any other.
type Pending<Row: Owned + Copy, K: Key + Ordered + Copy + Owned> {
  name: Text,
  is_unique: Bool,
  signal: tasks.Notify,
  build: Build<Row, K>,
  builder: Builder? = none,
}

// A panic or a limit can stop a builder's unit of work. `last_wake` then wakes one waiting task,
// which cancels the build and so wakes the rest.
type Builder { unit: tasks.UnitId, last_wake: tasks.EndWake }

pub fn Table.new() -> Table<Row, K> { Table { rows: Rows.new() } }
