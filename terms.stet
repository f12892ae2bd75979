// The terms that the table's claims use. Those about what a builder holds are beside their proofs,
// in laws.stet and snapshot.stet.

part of liveindex

// Published indexes.

// Whether there's one entry for each live row, under its key, and no other.
spec fn Index.is_exact(self, rows: Rows<Row>) -> Bool {
  @entries.is_plain() and every slot: u32 { @entries.has_only(slot, @key_in(rows.row_at(slot))) }
}

spec fn Index.key_in(self, row: Row?) -> K? {
  if row is some(live) { @key_of.call(live) } else { none }
}

// The index that answers queries under this name.
spec fn Table.index_for(self, name: Str) -> Index<Row, K>? {
  @indexes.first_where(index => index.name == name)
}

// Whether the indexes are the earlier ones, in the same order, but for one of this name.
spec fn Table.has_other_indexes_of(self, earlier: Table<Row, K>, name: Str) -> Bool {
  identical(
    @indexes.filter(index => index.name != name),
    earlier.indexes.filter(index => index.name != name),
  )
}

// Whether the indexes differ only in their entries. Each plain one that had exactly one entry for
// each live row still has, and a unique one has gained no duplicate.
spec fn Table.has_kept_indexes_of(self, earlier: Table<Row, K>) -> Bool {
  @indexes.size == earlier.indexes.size and every at, was in earlier.indexes {
    identical(@indexes[at], Index { ..was, entries: @indexes[at].entries })
      and (not was.is_exact(earlier.rows) or @indexes[at].is_exact(@rows))
      and not (was.is_unique and @indexes[at].has_gained_duplicates(was, earlier.rows))
  }
}

// Whether no index has gained a duplicate, unique or not. That's so of a removal, but not of every
// write.
spec fn Table.has_no_new_duplicates_since(self, earlier: Table<Row, K>) -> Bool {
  @indexes.size == earlier.indexes.size and every at, was in earlier.indexes {
    not @indexes[at].has_gained_duplicates(was, earlier.rows)
  }
}

spec fn Index.has_gained_duplicates(self, earlier: Index<Row, K>, earlier_rows: Rows<Row>) -> Bool {
  earlier.is_exact(earlier_rows)
    and not earlier.entries.has_duplicates()
    and @entries.has_duplicates()
}

// What a write does to one index.

// Whether the move takes the slot from the key of one row to that of the other.
spec fn Index.is_kept_by(self, move: Move<K>, slot: u32, before: Row?, after: Row?) -> Bool {
  (stale, fresh) = (@key_in(before), @key_in(after))
  not @entries.is_plain()
    or move.makes(
      if stale == fresh {
        Change { slot, stale: none, fresh: none }
      } else {
        Change { slot, stale, fresh }
      }
    )
}

// Whether the move gives no row a key that's taken, in a unique index.
spec fn Index.allows(self, move: Move<K>) -> Bool {
  not @is_unique or every added: Entry<K> {
    every slot: u32 {
      not (move.adds(added) and @entries.has(Entry { key: added.key, slot }))
    }
  }
}

// Whether this is the earlier index with the move made.
spec fn Index.follows(self, earlier: Index<Row, K>, move: Move<K>) -> Bool {
  identical(self, Index { ..earlier, entries: @entries })
    and @entries.is_plain() == earlier.entries.is_plain()
    and (not @entries.is_plain() or every entry: Entry<K> {
      @entries.has(entry)
        == (move.adds(entry) or (earlier.entries.has(entry) and not move.removes(entry)))
    })
}

// The rows that a query or a range removal returns.

// Whether the matches are the rows in these slots, in this order, each with its id and its key.
spec fn are_matches<Row: Owned + Copy, K: Equal>(
  matches: [Match<Row, K>],
  rows: Rows<Row>,
  slots: [u32],
  key_of: fn(Row) -> K,
) -> Bool {
  matches.size == slots.size and every at, found in matches {
    found.id.slot == slots[at]
      and rows.has(found.id)
      and identical(rows.row_at(slots[at]), some(found.row))
      and found.key == key_of(found.row)
  }
}

// Whether these rows are gone, and every other slot is as it was.
spec fn Table.has_lost_just(self, removed: [Match<Row, K>], earlier: Table<Row, K>) -> Bool {
  @rows.size == earlier.rows.size - removed.size
    and (every found in removed { @rows.row_at(found.id.slot) is none })
    and every slot: u32 {
      (any found in removed { found.id.slot == slot })
        or identical(@rows.contents(slot), earlier.rows.contents(slot))
    }
}

// Queuing a job.

// The other claims speak of a build and its job, so those have to be what the caller asked for.
spec fn Table.has_queued(self, plan: IndexPlan<Row, K>, job: Job) -> Bool {
  job.name == plan.name
    and job.is_unique == plan.is_unique
    and @builds.last() is some(queued)
    and queued.job == job
    and identical(queued.build.key_of.call, plan.key_of)
    and queued.build.batch_size() == plan.batch_size
}

// Whether the name has a build that has begun, or a job whose request or thread was found to be
// still running. Only those hold a name.
spec fn Table.was_found_held(self, name: Str) -> Bool {
  any pending in @builds {
    pending.job.name == name
      and (pending.build.phase != :queued or has_ended(pending.queued_by) returned false)
  }
}

// Builds that go on through a call.

spec fn Pending.is_same_build_as(self, earlier: Pending<Row, K>) -> Bool {
  @job == earlier.job and identical(@build.key_of, earlier.build.key_of)
}

// Whether it's the same build in the same phase, and its builder has been given the same keys.
spec fn Pending.continues(
  self,
  rows: Rows<Row>,
  earlier: Pending<Row, K>,
  earlier_rows: Rows<Row>,
) -> Bool {
  @is_same_build_as(earlier)
    and (@build.phase == earlier.build.phase or earlier.build.phase == :queued)
    and every slot: u32 {
      @build.key_given_in(rows, slot) == earlier.build.key_given_in(earlier_rows, slot)
    }
}

// Whether it's the same build, and has been told of the write that's about to put `row` under `id`.
spec fn Pending.has_noted(
  self,
  earlier: Pending<Row, K>,
  rows: Rows<Row>,
  id: RowId,
  row: Row?,
) -> Bool {
  @is_same_build_as(earlier)
    and @build.phase == earlier.build.phase
    and @build.holds_all_held_by(earlier.build)
    and (row is not none
      or id.slot >= rows.slot_count
      or @build.has_charged(earlier.build, id.slot))
    and (not identical(rows.get(id), rows.row_at(id.slot))
      or @build.key_given(id.slot, row) == earlier.build.key_given_in(rows, id.slot))
    and every slot: u32 {
      slot == id.slot or @build.key_given_in(rows, slot) == earlier.build.key_given_in(rows, slot)
    }
}

// Whether every build continues, and none has let held writers go.
spec fn Table.has_kept_builds_of(self, earlier: Table<Row, K>) -> Bool {
  @builds.size == earlier.builds.size and every at, was in earlier.builds {
    @builds[at].continues(@rows, was, earlier.rows)
      and @builds[at].build.holds_all_held_by(was.build)
  }
}

// Whether every earlier build continues, unless its builder was found to be stopped.
spec fn Table.has_kept_live_builds_of(self, earlier: Table<Row, K>) -> Bool {
  every was in earlier.builds {
    has_stopped(was.builder) returned true
      or any pending in @builds { pending.continues(@rows, was, earlier.rows) }
  }
}

// Whether every build continues an earlier one.
spec fn Table.has_only_builds_of(self, earlier: Table<Row, K>) -> Bool {
  every pending in @builds {
    any was in earlier.builds { pending.continues(@rows, was, earlier.rows) }
  }
}

// Whether every build but the job's is still there, and continues.
spec fn Table.has_other_builds_of(self, earlier: Table<Row, K>, job: Job) -> Bool {
  @builds.size == earlier.builds.size and every at, pending in @builds {
    at == earlier.position_of(job) or pending.continues(@rows, earlier.builds[at], earlier.rows)
  }
}

// The builder's steps.

// Whether the job's build is the one that it was, and is now in this phase.
spec fn Table.has_moved_on(self, earlier: Table<Row, K>, job: Job, phase: Phase) -> Bool {
  @position_of(job) is some(at)
    and earlier.position_of(job) == at
    and @builds[at].build.phase == phase
    and identical(@builds[at].build.key_of, earlier.builds[at].build.key_of)
}

// The key that this job's builder has been given for a slot.
spec fn Table.key_given(self, job: Job, slot: u32) -> K? {
  @builds[try @position_of(job)].build.key_given_in(@rows, slot)
}

// Whether the entries are just the keys that the job's builder has been given.
spec fn Table.has_given(self, job: Job, entries: Entries<K>) -> Bool {
  entries.is_plain() and every slot: u32 { entries.has_only(slot, @key_given(job, slot)) }
}

spec fn Table.key_in(self, job: Job, row: Row?) -> K? {
  @builds[try @position_of(job)].build.key_in(row)
}
