// The two main rules, proved of the real builder on a real table. Nothing here is ever called.
//
// A builder starts *in step* with its build, and stays so through its own steps and through
// whatever else is done to the table between them. Its last steps then give the rules.
// - They cover a plain index. A packed one is only tested to agree with that.
// - They're proved for rows that are Ints, and keys that are records.

part of liveindex

// A record can't be packed.
data PlainKey { bits: Int }

PlainKey is Ordered

fn masked(row: Int, mask: Int) -> PlainKey { PlainKey { bits: row & mask } }

// A proof only covers the key functions that some code stores.
internal fn plan_with(take name: Text, mask: Int) -> IndexPlan<Int, PlainKey> {
  IndexPlan { name, key_of: masked(_, mask) }
}

port Numbers = Table<Int, PlainKey>

type Seen = ProofOnly<Table<Int, PlainKey>>

// A port owns its table, so this is how a law sees what has become of it.
internal fn Table.seen(self) -> ProofOnly<Table<Row, K>> {
  claim identical(result, self)

  proof_only(self)
}

// Whether the builder has just the keys that the table reckons it has been given.
spec fn Pending.is_in_step(self, rows: Rows<Row>, job: Job, stage: Stage<Row, K>) -> Bool {
  match stage {
    :scanning(scan) => @build.phase == :scanning
      and identical(scan.key_of, @build.key_of)
      and scan.found is :plain(_)
      and every entry: Entry<K> {
        scan.found.has(entry) == (@build.key_given_in(rows, entry.slot) == some(entry.key))
      }
    :catching_up(draft) => @build.phase is :sorting | :catching_up and @has_given(rows, job, draft)
    :switching(draft) => @build.phase == :switching and @has_given(rows, job, draft)
    :listing_duplicates(draft, snapshot) => @build.phase == :listing_duplicates
      and draft.entries.is_plain()
      and every slot: u32 { draft.entries.has_only(slot, snapshot.key_at(slot)) }
    :ended => false
  }
}

spec fn Pending.has_given(self, rows: Rows<Row>, job: Job, draft: Draft<K>) -> Bool {
  draft.is_unique == job.is_unique and draft.entries.is_plain() and every slot: u32 {
    draft.entries.has_only(slot, @build.key_given_in(rows, slot))
  }
}

spec fn Table.is_in_step(self, job: Job, stage: Stage<Row, K>) -> Bool {
  @position_of(job) is some(at) and @builds[at].is_in_step(@rows, job, stage)
}

internal fn starts_in_step(
  take table: Table<Int, PlainKey>,
  job: Job,
) -> (Seen, Scan<Int, PlainKey>?) {
  claim if result.1 is some(scan) and scan.found is :plain(_) {
    result.0.is_in_step(job, :scanning(scan))
  }

  with Numbers = take table {
    scan = begin_scan(Numbers, job)
    (Numbers.seen(), scan)
  }
}

// The table's claims say that a build `continues` through every call but its own builder's.
internal proof fn others_leave_it_in_step(
  earlier: Pending<Int, PlainKey>,
  earlier_rows: Rows<Int>,
  later: Pending<Int, PlainKey>,
  rows: Rows<Int>,
  job: Job,
  stage: Stage<Int, PlainKey>,
) {
  require earlier.is_in_step(earlier_rows, job, stage), later.continues(rows, earlier, earlier_rows)
  claim later.is_in_step(rows, job, stage)
}

internal fn scans_in_step(
  take table: Table<Int, PlainKey>,
  job: Job,
  take stage: Stage<Int, PlainKey>,
) -> (Seen, Stage<Int, PlainKey>) {
  proved require table.is_in_step(job, stage), stage is :scanning(_)
  claim result.0.is_in_step(job, result.1) and result.1 is :scanning(_) | :catching_up(_)

  with Numbers = take table {
    next = next_stage(Numbers, job, stage)
    seen = Numbers.seen()

    // The two cases are much quicker to prove apart.
    prove if next is :scanning(_) { seen.is_in_step(job, next) }
    prove if next is :catching_up(draft) { seen.has_given(job, draft.entries) }
    (seen, next)
  }
}

internal fn catches_up_in_step(
  take table: Table<Int, PlainKey>,
  job: Job,
  take stage: Stage<Int, PlainKey>,
) -> (Seen, Stage<Int, PlainKey>) {
  proved require table.is_in_step(job, stage), stage is :catching_up(_)
  claim result.0.is_in_step(job, result.1) and result.1 is :catching_up(_) | :switching(_)

  with Numbers = take table {
    next = next_stage(Numbers, job, stage)
    seen = Numbers.seen()
    prove next is :catching_up(_) | :switching(_)
    prove if next is :catching_up(draft) | :switching(draft) {
      draft.entries.is_plain() and draft.is_unique == job.is_unique
    }

    prove if next is :catching_up(draft) | :switching(draft) {
      every slot: u32 { draft.entries.has_only(slot, seen.key_given(job, slot)) }
    }

    (seen, next)
  }
}

// The switch publishes an index with exactly one entry for each live row, unless it's unique and
// two rows have one key just then. In that case the builder gets the table as it is, to list them.
internal fn switches(
  take table: Table<Int, PlainKey>,
  job: Job,
  take stage: Stage<Int, PlainKey>,
) -> (Seen, Stage<Int, PlainKey>) {
  proved require table.is_in_step(job, stage), stage is :switching(_)
  spec is_refused = job.is_unique and (old table).has_duplicates(job)
  claim if is_refused { result.0.is_in_step(job, result.1) }
  claim if is_refused { identical(result.0.indexes, table.indexes) }
  claim if is_refused {
    result.1 is :listing_duplicates(_, snapshot) and every slot: u32 {
      identical(snapshot.rows.contents(slot), table.rows.contents(slot))
        and snapshot.key_at(slot) == table.key_in(job, table.rows.row_at(slot))
    }
  }

  claim if not is_refused {
    result.0.index_for(job.name) is some(index)
      and index.is_unique == job.is_unique
      and table.position_of(job) is some(at)
      and identical(index.key_of, table.builds[at].build.key_of)
      and index.is_exact(result.0.rows)
      and not (index.is_unique and index.entries.has_duplicates())
  }

  prove if stage is :switching(draft) {
    draft.entries.has_duplicates() == table.has_duplicates(job)
  } by {
    // At the switch, the draft has every row's current key.
    prove if stage is :switching(draft) {
      every slot: u32 {
        draft.entries.has_only(slot, table.key_in(job, table.rows.row_at(slot)))
      }
    }
  }

  with Numbers = take table {
    next = next_stage(Numbers, job, stage)
    (Numbers.seen(), next)
  }
}

spec fn Table.has_duplicates(self, job: Job) -> Bool {
  any one: u32 {
    any other: u32 {
      one != other
        and @key_in(job, @rows.row_at(one)) is some(key)
        and @key_in(job, @rows.row_at(other)) == some(key)
    }
  }
}

internal fn names_the_duplicates(
  take table: Table<Int, PlainKey>,
  job: Job,
  take stage: Stage<Int, PlainKey>,
) -> Seen {
  proved require table.is_in_step(job, stage)
  claim if stage is :listing_duplicates(_, snapshot) {
    result.histories.get(job.name) is some(history)
      and history.failed is some((build, :duplicates(named)))
      and build == job.id
      and snapshot.has_as_duplicates(named.value)
  }

  with Numbers = take table {
    _ = next_stage(Numbers, job, stage)
    Numbers.seen()
  }
}
