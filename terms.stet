// The terms that the table's claims use.

part of liveindex

// Whether there's one entry for each live row, under its key, and no other.
spec fn Index.is_exact(self, rows: Rows<Row>) -> Bool {
  @entries.is_plain() and every slot: u32 { @entries.has_only(slot, @key_in(rows.row_at(slot))) }
}

spec fn Index.key_in(self, row: Row?) -> K? {
  if row is some(live) { @key_of.call(live) } else { none }
}

// The index that answers queries under this name.
spec fn Table.index_for(self, name: Str) -> Index<Row, K>? {
  @indexes.first_where(index => index.name == name)
}

// Whether the indexes are the earlier ones, in the same order, but for one of this name.
spec fn Table.has_other_indexes_of(self, earlier: Table<Row, K>, name: Str) -> Bool {
  identical(
    @indexes.filter(index => index.name != name),
    earlier.indexes.filter(index => index.name != name),
  )
}

// The other claims speak of a build and its job, so those have to be what the caller asked for.
spec fn Table.has_queued(self, plan: IndexPlan<Row, K>, job: Job) -> Bool {
  job.name == plan.name
    and job.is_unique == plan.is_unique
    and @builds.last() is some(queued)
    and queued.job == job
    and identical(queued.build.key_of.call, plan.key_of)
    and queued.build.batch_size() == plan.batch_size
}

// Whether the name has a build that has begun, or a job whose request or thread was found to be
// still running. Only those hold a name.
spec fn Table.was_found_held(self, name: Str) -> Bool {
  any pending in @builds {
    pending.job.name == name
      and (pending.build.phase != :queued or has_ended(pending.queued_by) returned false)
  }
}

// Whether every build but the job's is still there, and continues.
spec fn Table.has_other_builds_of(self, earlier: Table<Row, K>, job: Job) -> Bool {
  @builds.size == earlier.builds.size and every at, pending in @builds {
    at == earlier.position_of(job) or pending.continues(@rows, earlier.builds[at], earlier.rows)
  }
}

// Whether the job's build is the one that it was, and is now in this phase.
spec fn Table.has_moved_on(self, earlier: Table<Row, K>, job: Job, phase: Phase) -> Bool {
  @position_of(job) is some(at)
    and earlier.position_of(job) == at
    and @builds[at].build.phase == phase
    and identical(@builds[at].build.key_of, earlier.builds[at].build.key_of)
}

// The key that this job's builder has been given for a slot.
spec fn Table.key_given(self, job: Job, slot: u32) -> K? {
  @builds[try @position_of(job)].build.key_given_in(@rows, slot)
}

// Whether the entries are just the keys that the job's builder has been given.
spec fn Table.has_given(self, job: Job, entries: Entries<K>) -> Bool {
  entries.is_plain() and every slot: u32 { entries.has_only(slot, @key_given(job, slot)) }
}

spec fn Table.key_in(self, job: Job, row: Row?) -> K? {
  @builds[try @position_of(job)].build.key_in(row)
}

// Whether it's the same build in the same phase, and its builder has been given the same keys.
spec fn Pending.continues(
  self,
  rows: Rows<Row>,
  earlier: Pending<Row, K>,
  earlier_rows: Rows<Row>,
) -> Bool {
  @job == earlier.job
    and identical(@build.key_of, earlier.build.key_of)
    and (@build.phase == earlier.build.phase or earlier.build.phase == :queued)
    and every slot: u32 {
      @build.key_given_in(rows, slot) == earlier.build.key_given_in(earlier_rows, slot)
    }
}

// Whether the matches are the rows in these slots, in this order, each with its id and its key.
spec fn are_matches<Row: Owned + Copy, K: Equal>(
  matches: [Match<Row, K>],
  rows: Rows<Row>,
  slots: [u32],
  key_of: fn(Row) -> K,
) -> Bool {
  matches.size == slots.size and every at, found in matches {
    found.id.slot == slots[at]
      and rows.has(found.id)
      and identical(rows.row_at(slots[at]), some(found.row))
      and found.key == key_of(found.row)
  }
}
