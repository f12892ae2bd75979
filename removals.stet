// Removing all the rows in a range, in one turn at the table's lock.

part of liveindex

// A removal that's held back gives the build that holds it, and how many items it would have added
// to that build's backlog.
internal type Removal<Row, K> = done(List<Match<Row, K>>) | held(Job, Size)

// While a removal waited, another index took the name of the one that its bounds were meant for.
pub data IndexReplaced { name: Text }

IndexReplaced is Shown {
  fn text(self) -> Text {
    "the index named {@name} was replaced while the removal waited"
  }
}

// Removes the rows that `Table.range` would give, all at once, and returns them. Other callers wait
// while it works, so clear a large range in pieces. It fails as the query would, or with
// `interrupted`, or if its index is replaced while it waits. It has then removed nothing.
pub fn remove_range<Row: Owned + Copy, K: Key + Ordered + Copy + Owned>(
  table: port Table<Row, K>,
  index: Str,
  range: Range<K>,
) -> ignorable List<Match<Row, K>> fails QueryError | IndexReplaced | WriteError uses tasks {
  var meant: IndexId? = none
  loop {
    match take table.try_remove_range(index, edit meant, range) {
      :done(removed) => return removed
      :held(job, count) => wait_for_room(table, job, count)
    }
  }
}

// `meant` is the index that the range is meant for. A removal's first try sets it.
internal fn Table.try_remove_range(
  edit self,
  index: Str,
  edit meant: IndexId?,
  range: Range<K>,
) -> Removal<Row, K> fails QueryError | IndexReplaced uses tasks {
  // Every try goes by the index that the first one found, and fails just if that no longer serves.
  spec serving = (old self).index_for(index).map(used => used.id)
  claim meant == ((old meant) else serving)
  claim (fails QueryError(_)) == (serving is none)
  claim (fails IndexReplaced(_)) == (serving is not none and serving != meant)

  claim if fails or result is :held(_, _) {
    identical(@rows, old @rows) and identical(@indexes, old @indexes)
  }

  // It's held back only by a build that has no room for the rows that it would add to the backlog.
  claim if succeeds and result is :held(job, count) and @index_for(index) is some(used) {
    any pending in old @builds {
      pending.job == job
        and count == pending.build.charge_for(used.slots_in(@rows, range))
        and count > 0
        and pending.build.is_holding_writers(count)
    }
  }

  // It returns what `range` claims to, and those are just the rows that are gone.
  claim if succeeds and result is :done(removed) and (old self).index_for(index) is some(used) {
    are_matches(removed, old @rows, used.slots_in(old @rows, range), used.key_of.call)
  }

  claim if succeeds and result is :done(removed) { @has_lost_just(removed, old self) }
  claim @has_kept_indexes_of(old self), @has_no_new_duplicates_since(old self)

  // It ends no build but one whose builder was stopped, and the rest are told of every row.
  claim @has_kept_live_builds_of(old self), @has_only_builds_of(old self)

  @cancel_stopped_builds()
  published = @published(index)
  if meant is none { meant = published.id }
  if meant != published.id { fail IndexReplaced { name: index } }
  slots = published.slots_in(@rows, range)

  // No row goes until every build has room for them all.
  for pending in @builds {
    if not pending.build.is_slowing_writers() { continue }
    count = pending.build.cost_of_removing(@rows, slots)
    if pending.build.is_holding_writers(count) { return :held(pending.job, count) }
  }

  :done(@remove_rows(slots, published.key_of))
}

// Rows are moved to the result, so that they needn't be copied and then freed under the lock.
fn Table.remove_rows(edit self, slots: [u32], key_of: KeyOf<Row, K>) -> List<Match<Row, K>> {
  proved require every pending in @builds { pending.build.has_room_to_remove(slots) }
  claim are_matches(result, old @rows, slots, key_of.call)
  claim @has_lost_just(result, old self)
  claim @has_kept_indexes_of(old self), @has_no_new_duplicates_since(old self)
  claim @has_kept_builds_of(old self)

  var removed = List<Match<Row, K>>()
  removed.reserve(slots.size)
  for at, slot in slots {
    invariant every pending in @builds { pending.build.has_room_to_remove(slots[at..]) }
    invariant are_matches(removed, old @rows, slots[..at], key_of.call)
    invariant @has_lost_just(removed, old self)
    invariant @has_kept_indexes_of(old self), @has_no_new_duplicates_since(old self)
    invariant @has_kept_builds_of(old self)

    if slots.get(at + rows_ahead) is some(later) { @rows.prefetch(later) }
    spec before = @builds
    (id, row) = @remove_row(slot)
    prove every n in 0..@builds.size { @builds[n].build.has_room_to_remove(slots[at + 1..]) } by {
      @builds[n].build.has_room_for_rest(before[n].build, slots[at..])
    }

    removed.push(Match { key: key_of.call(row), id, row })
  }

  removed
}

fn Table.remove_row(edit self, slot: u32) -> (RowId, Row) {
  proved require every pending in @builds { pending.build.has_room_to_remove([slot]) }
  claim every at, earlier in old @builds { @builds[at].build.has_charged(earlier.build, slot) }
  claim result.0.slot == slot and (old @rows).has(result.0)
  claim identical((old @rows).row_at(slot), some(result.1))
  claim @rows.row_at(slot) is none and @rows.differs_only_in(slot, old @rows)
  claim @rows.size == old @rows.size - 1
  claim @has_kept_indexes_of(old self), @has_no_new_duplicates_since(old self)
  claim @has_kept_builds_of(old self)

  attempt = @make_write(:remove(@rows.id_at(slot))) catch _ { panic("every entry has a live row") }

  // So a removal that has begun is never held back partway.
  prove attempt is :done(_, some(_))
  :done(id, some(row)) = take attempt else panic("every build has room for the removal")
  (id, row)
}
