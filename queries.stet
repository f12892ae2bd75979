// Reading rows. Results are copies, so they stay as they are when the table changes.

part of liveindex

pub data Match<Row, K> { key: K, id: RowId, row: Row }

// The part of an index to read. To get the next page, set `after` to the last match's key and id.
pub data Range<K> {
  at_least: K? = none,
  at_most: K? = none,
  after: (K, RowId)? = none,
  limit: Size? = none,
}

pub type QueryError = no_such_index | still_building

QueryError is Shown {
  fn text(self) -> Text {
    match self {
      :no_such_index => "there's no such index"
      :still_building => "the index is still being built"
    }
  }
}

pub fn Table.size(self) -> Size { @rows.size }

pub fn Table.get(self, id: RowId) -> Row? { copy try @rows.get(id) }

// Returns the rows that have this key, in order of their ids.
pub fn Table.find(self, index: Str, key: K) -> List<Match<Row, K>> fails QueryError {
  @range(index, Range { at_least: key, at_most: key })
}

// Returns rows in order of their keys, and then of their ids. Writers wait while the rows are
// copied, so read a large range in pages.
pub fn Table.range(self, index: Str, range: Range<K>) -> List<Match<Row, K>> fails QueryError {
  tested claim succeeds == @indexes.any(published => published.name == index)

  var matches = List<Match<Row, K>>()
  @published(index).entries.walk(
    entry => range.starts_after(entry),
    entry => {
      if range.limit == matches.size or range.ends_before(entry) { return false }
      matches.push(@match_of(entry))
      true
    },
  )

  matches
}

fn Range.starts_after<K: Ordered>(self, entry: Entry<K>) -> Bool {
  if @at_least is some(low) and entry.key < low { return true }
  (key, id) = @after else return false
  entry.key < key or (entry.key == key and entry.id <= id)
}

fn Range.ends_before<K: Ordered>(self, entry: Entry<K>) -> Bool {
  @at_most is some(high) and entry.key > high
}

fn Table.published(self, name: Str) -> read Index<Row, K> {
  if @indexes.first_where(index => index.name == name) is some(index) { return index }
  if @builds.any(pending => pending.name == name) { fail QueryError.still_building }
  fail QueryError.no_such_index
}

fn Table.match_of(self, entry: Entry<K>) -> Match<Row, K> {
  row = @rows.get(entry.id) else panic("every entry has a live row")
  Match { key: entry.key, id: entry.id, row }
}
