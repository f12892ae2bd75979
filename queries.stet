// Reading rows. Results are copies, so they stay as they are when the table changes.

part of liveindex

pub data Match<Row, K> { key: K, id: RowId, row: Row }

pub type QueryError = no_such_index | still_building

QueryError is Shown {
  fn text(self) -> Text {
    match self {
      :no_such_index => "there's no such index"
      :still_building => "the index is still being built"
    }
  }
}

pub fn Table.size(self) -> Size { @rows.size }

pub fn Table.get(self, id: RowId) -> Row? { copy try @rows.get(id) }

// Returns the rows that have this key, in order of their ids.
pub fn Table.find(self, index: Str, key: K) -> List<Match<Row, K>> fails QueryError {
  var matches = List<Match<Row, K>>()
  @published(index).entries.walk(
    entry => entry.key < key,
    entry => {
      if entry.key != key { return false }
      matches.push(@match_of(entry))
      true
    },
  )

  matches
}

fn Table.published(self, name: Str) -> read Index<Row, K> {
  if @indexes.first_where(index => index.name == name) is some(index) { return index }
  if @builds.any(pending => pending.name == name) { fail QueryError.still_building }
  fail QueryError.no_such_index
}

fn Table.match_of(self, entry: Entry<K>) -> Match<Row, K> {
  row = @rows.get(entry.id) else panic("every entry has a live row")
  Match { key: entry.key, id: entry.id, row }
}
