// Changing rows.

part of liveindex

pub type Write<Row> = insert(Row) | update(RowId, Row) | remove(RowId)

// A write that's done gives its row's id, and the row that was there before. One that a build holds
// back is returned unmade, with that build.
pub type Attempt<Row> = done(RowId, Row?) | held(Job, Write<Row>)

// A write that fails has changed nothing. `interrupted` means that its task was canceled, or passed
// its deadline, while a build held it back.
pub type WriteError = no_such_row(RowId) | duplicate(Conflict) | table_full | interrupted

// `row` already has the key that the write asked for, in a unique index.
pub data Conflict { index: Text, row: RowId }

WriteError is Shown {
  fn text(self) -> Text {
    match self {
      :no_such_row(id) => "there's no row {id}"
      :duplicate(conflict) => "row {conflict.row} already has that {conflict.index}"
      :table_full => "all of the table's 2^32 slots are used up"
      :interrupted => "the write was interrupted while it waited for an index's build"
    }
  }
}

// Adds a row. Like `update` and `remove`, this waits for as long as a build holds it back.
pub fn insert<Row: Owned + Copy, K: Key + Ordered + Copy + Owned>(
  table: port Table<Row, K>,
  take row: Row,
) -> ignorable RowId fails WriteError uses tasks {
  write_when_allowed(table, :insert(row)).0
}

// Replaces a whole row, and returns the old one.
pub fn update<Row: Owned + Copy, K: Key + Ordered + Copy + Owned>(
  table: port Table<Row, K>,
  id: RowId,
  take row: Row,
) -> ignorable Row fails WriteError uses tasks {
  write_when_allowed(table, :update(id, row)).1 else panic("an update replaces a row")
}

// Removes a row, and returns it.
pub fn remove<Row: Owned + Copy, K: Key + Ordered + Copy + Owned>(
  table: port Table<Row, K>,
  id: RowId,
) -> ignorable Row fails WriteError uses tasks {
  write_when_allowed(table, :remove(id)).1 else panic("a removal returns a row")
}

fn write_when_allowed<Row: Owned + Copy, K: Key + Ordered + Copy + Owned>(
  table: port Table<Row, K>,
  take write: Write<Row>,
) -> (RowId, Row?) {
  var unmade = write
  loop {
    match take table.try_write(unmade) {
      :done(id, previous) => return (id, previous)
      :held(job, returned) => {
        unmade = returned
        wait_for_room(table, job, 1)
      }
    }
  }
}

// Waits until the job's build would let a write add `count` items to its backlog.
fn wait_for_room<Row: Owned + Copy, K: Key + Ordered + Copy + Owned>(
  table: port Table<Row, K>,
  job: Job,
  count: Size,
) {
  if not job.id.signal.wait_until(() => not table.is_holding_writers(job, count)) {
    fail WriteError.interrupted
  }
}

internal fn Table.is_holding_writers(edit self, job: Job, count: Size) -> Bool uses tasks {
  claim if (old self).position_of(job) is none { not result }

  @cancel_stopped_builds()
  @position_of(job) is some(at) and @builds[at].build.is_holding_writers(count)
}

// Makes a write unless a build holds it back. It's for callers that can't wait, such as an `atomic`
// block that reads a row and then changes it.
pub fn Table.try_write(edit self, take write: Write<Row>) -> Attempt<Row> fails WriteError
    uses tasks {
  claim if fails or result is :held(_, _) {
    identical(@rows, old @rows) and identical(@indexes, old @indexes)
  }

  // A write is only refused for a row that's not there, a full table or a unique index.
  claim if fails {
    (write is :update(id, _) | :remove(id) and not (old @rows).has(id))
      or (write is :insert(_) and old @rows.slot_count >= 1 << 32)
      or any index in old @indexes { index.is_unique }
  }

  // Only a build that's under way holds a write back, and only if it's slowing writers.
  claim if succeeds and result is :held(job, returned) {
    identical(returned, write)
      and any pending in old @builds { pending.job == job and pending.build.is_holding_writers() }
  }

  // A write that's done is in the rows, and no other row has changed.
  claim if succeeds and result is :done(id, previous) {
    (if write is :update(asked, _) | :remove(asked) {
      id == asked and (old @rows).has(id)
    } else {
      previous is none
    })
      and identical(previous, (old @rows).row_at(id.slot))
      and identical(@rows.get(id), write.new_row())
      and identical(@rows.row_at(id.slot), write.new_row())
      and @rows.differs_only_in(id.slot, old @rows)
  }

  claim @has_kept_indexes_of(old self)

  // It ends no build but one whose builder was stopped, and the rest are told of it.
  claim @has_kept_live_builds_of(old self), @has_only_builds_of(old self)

  // A builder may have been stopped by a panic in its `key_of`, which mustn't run again here.
  @cancel_stopped_builds()
  @make_write(write)
}

// All of a write but its clearing away of stopped builders.
fn Table.make_write(edit self, take write: Write<Row>) -> Attempt<Row> {
  // It ends no build, and each is told of a write that's done. Nor does it let held writers go, so
  // it needn't wake them.
  claim @has_kept_builds_of(old self)

  // A removal that every build has room for isn't held back, and uses no more room than that.
  claim if succeeds and write is :remove(gone) {
    if every earlier in old @builds { earlier.build.has_room_to_remove([gone.slot]) } {
      result is :done(_, _) and every at, earlier in old @builds {
        @builds[at].build.has_charged(earlier.build, gone.slot)
      }
    }
  }

  id = @target_of(write)
  row = write.new_row()
  before = @rows.get(id)
  moves = plan_moves(@indexes, id, before, row)
  refuse_duplicates(@indexes, @rows, moves)

  for pending in @builds {
    if pending.build.holds_back(@rows, id, row) { return :held(pending.job, write) }
  }

  tell_builds(edit @builds, @rows, id, row)
  make_moves(edit @indexes, moves)

  previous = match take write {
    :insert(added) => {
      @rows.insert(added)
      none
    }
    :update(_, changed) => @rows.update(id, changed)
    :remove(_) => @rows.remove(id)
  }

  :done(id, previous)
}

inline fn plan_moves<Row: Owned + Copy, K: Key + Ordered + Copy + Owned>(
  indexes: [Index<Row, K>],
  id: RowId,
  before: read Row?,
  after: read Row?,
) -> List<Move<K>> {
  claim result.size == indexes.size
  claim every at, index in indexes { index.is_kept_by(result[at], id.slot, before, after) }

  var moves = List<Move<K>>()
  for at, index in indexes {
    invariant moves.size == at,
      every n in 0..at { indexes[n].is_kept_by(moves[n], id.slot, before, after) }

    moves.push(index.entries.plan(index.change_for(id, before, after)))
  }

  for at, index in indexes { index.entries.narrow(edit moves[at]) }
  for at, index in indexes { index.entries.fetch(moves[at]) }
  moves
}

inline fn refuse_duplicates<Row: Owned + Copy, K: Key + Ordered + Copy + Owned>(
  indexes: [Index<Row, K>],
  rows: Rows<Row>,
  moves: [Move<K>],
) {
  claim if succeeds {
    every at, index in indexes { moves.get(at) is some(move) and index.allows(move) }
  }

  for at, index in indexes { index.refuse_duplicate(rows, moves[at]) }
}

inline fn make_moves<Row: Owned + Copy, K: Key + Ordered + Copy + Owned>(
  edit indexes: [Index<Row, K>],
  take moves: List<Move<K>>,
) {
  proved require moves.size == indexes.size
  claim every at, index in indexes { index.follows((old indexes)[at], moves[at]) }

  for at, move in take moves {
    indexes[at].entries.remove_stale(move)
    indexes[at].entries.add_fresh(move)
  }
}

fn tell_builds<Row: Owned + Copy, K: Key + Ordered + Copy + Owned>(
  edit builds: [Pending<Row, K>],
  rows: Rows<Row>,
  id: RowId,
  row: read Row?,
) {
  claim every at, pending in builds { pending.has_noted((old builds)[at], rows, id, row) }

  for at in 0..builds.size {
    // The builds so far have been told, and the rest are untouched.
    invariant every n in 0..at { builds[n].has_noted((old builds)[n], rows, id, row) }
    invariant every n in at..builds.size { identical(builds[n], (old builds)[n]) }

    builds[at].build.note_write(rows, id, row)
  }
}

fn Table.target_of(self, write: Write<Row>) -> RowId {
  match write {
    :insert(_) => @rows.next_id() else fail WriteError.table_full
    :update(id, _) | :remove(id) => {
      if @rows.get(id) is none { fail WriteError.no_such_row(id) }
      id
    }
  }
}

fn Write.new_row(self) -> read Row? {
  match self {
    :insert(row) | :update(_, row) => row
    :remove(_) => none
  }
}

// The change has no keys if the write keeps the row's key.
fn Index.change_for(self, id: RowId, before: read Row?, after: read Row?) -> Change<K> {
  stale = before.map(row => @key_of.call(row))
  fresh = after.map(row => @key_of.call(row))
  if stale == fresh { return Change { slot: id.slot, stale: none, fresh: none } }
  Change { slot: id.slot, stale, fresh }
}

fn Index.refuse_duplicate(self, rows: Rows<Row>, move: Move<K>) {
  claim if @entries.is_plain() { succeeds == @allows(move) }

  if @is_unique and @entries.holder_of_fresh(move) is some(holder) {
    fail WriteError.duplicate(Conflict { index: @name, row: rows.id_at(holder) })
  }
}
