// Reading rows. Results are copies, so they stay as they are when the table changes.

part of liveindex

pub data Match<Row, K> { key: K, id: RowId, row: Row }

// The part of an index to read. To get the next page, set `after` to the last match's key and id.
pub data Range<K> {
  at_least: K? = none,
  at_most: K? = none,
  after: (K, RowId)? = none,
  limit: Size? = none,
}

pub type QueryError = no_such_index | still_building

QueryError is Shown {
  fn text(self) -> Text {
    match self {
      :no_such_index => "there's no such index"
      :still_building => "the index is still being built"
    }
  }
}

pub fn Table.size(self) -> Size { @rows.size }

pub fn Table.get(self, id: RowId) -> Row? { copy try @rows.get(id) }

// Returns the rows that have this key, in order of their ids.
pub fn Table.find(self, index: Str, key: K) -> List<Match<Row, K>> fails QueryError uses tasks {
  claim succeeds == @indexes.any(published => published.name == index)

  slots = @published(index).entries.slots_in(key, 0, key, @rows.size)
  @matches_in(slots, _ => key)
}

// Returns rows in order of their keys, and then of their ids. Writers wait while the rows are
// copied, so read a large range in pages.
pub fn Table.range(self, index: Str, range: Range<K>) -> List<Match<Row, K>> fails QueryError
    uses tasks {
  claim succeeds == @indexes.any(published => published.name == index)
  claim if succeeds and @index_for(index) is some(used) {
    are_matches(result, @rows, used.slots_in(@rows, range), used.key_of.call)
  }

  published = @published(index)
  @matches_in(published.slots_in(@rows, range), row => published.key_of.call(row))
}

// Returns the slots of the rows that the range takes in, in the index's order.
inline fn Index.slots_in(self, rows: Rows<Row>, range: Range<K>) -> List<u32> {
  (low, low_slot) = range.start(rows)
  @entries.slots_in(low, low_slot, range.at_most, range.limit else rows.size)
}

// Returns the least key and slot that the range takes in.
fn Range.start<K: Ordered, Row: Owned + Copy>(self, rows: Rows<Row>) -> (read K?, Size) {
  if @after is some((key, id)) and not (@at_least is some(low) and key < low) {
    // A newer row in the same slot comes after this id.
    is_replaced = id.slot < rows.slot_count and rows.id_at(id.slot) > id
    return (key, if is_replaced { Int(id.slot) } else { Int(id.slot) + 1 })
  }

  (@at_least, 0)
}

fn Table.published(self, name: Str) -> read Index<Row, K> {
  if @indexes.first_where(index => index.name == name) is some(index) { return index }
  if @builds.any(pending => pending.job.name == name and not pending.is_stopped()) {
    fail QueryError.still_building
  }

  fail QueryError.no_such_index
}

inline fn Table.matches_in(self, slots: [u32], key_of: fn(Row) -> K) -> List<Match<Row, K>> {
  for slot in slots.first_items(rows_ahead) { @rows.prefetch(slot) }
  List.filled_by(slots.size, at => {
    if slots.get(at + rows_ahead) is some(later) { @rows.prefetch(later) }
    row = @rows.in_slot(slots[at]) else panic("every entry has a live row")
    Match { key: key_of(row), id: @rows.id_at(slots[at]), row }
  })
}
