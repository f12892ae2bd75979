// Removing all the rows in a range, in one turn at the table's lock.

part of liveindex

// A removal that's held back gives the build that holds it, and how many items it would have added
// to that build's backlog.
type Removal<Row, K> = done(List<Match<Row, K>>) | held(Job, Size)

// Removes the rows that `Table.range` would give, all at once, and returns them. Other callers wait
// while it works, so clear a large range in pieces. It fails as the query would, or with
// `interrupted`, and has then removed nothing.
pub fn remove_range<Row: Owned + Copy, K: Key + Ordered + Copy + Owned>(
  table: port Table<Row, K>,
  index: Str,
  range: Range<K>,
) -> ignorable List<Match<Row, K>> fails QueryError | WriteError uses tasks {
  loop {
    match take table.try_remove_range(index, range) {
      :done(removed) => return removed
      :held(job, count) => wait_for_room(table, job, count)
    }
  }
}

internal fn Table.try_remove_range(edit self, index: Str, range: Range<K>) -> Removal<Row, K>
    fails QueryError uses tasks {
  @cancel_abandoned_builds()
  published = @published(index)
  slots = published.slots_in(@rows, range)

  // No row goes until every build has room for them all.
  for pending in @builds {
    if not pending.build.is_slowing_writers() { continue }
    count = pending.build.cost_of_removing(@rows, slots)
    if pending.build.is_holding_writers(count) { return :held(pending.job(), count) }
  }

  key_of = copy published.key_of
  :done(@remove_rows(slots, key_of))
}

// Each row is moved to the result, so none is copied or freed under the lock.
fn Table.remove_rows(edit self, slots: [u32], key_of: fn(Row) -> K) -> List<Match<Row, K>> {
  var removed = List<Match<Row, K>>()
  removed.reserve(slots.size)
  for at, slot in slots {
    if slots.get(at + rows_ahead) is some(later) { @rows.prefetch(later) }
    (id, row) = @remove_row(slot)
    removed.push(Match { key: key_of(row), id, row })
  }

  removed
}

fn Table.remove_row(edit self, slot: u32) -> (RowId, Row) {
  attempt = @make_write(:remove(@rows.id_at(slot))) catch _ { panic("every entry has a live row") }
  :done(id, some(row)) = take attempt else panic("every build has room for the removal")
  (id, row)
}
