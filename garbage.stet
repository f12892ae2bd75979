// Freeing large values. That can take over 100 ms, so a method sets them aside, and a function that
// doesn't hold the table's lock frees them.

part of liveindex

// Each is frozen, so that it isn't copied on its way out to a request or `tasks.isolated`.
type Garbage<Row: Owned + Copy, K: Key + Ordered + Copy + Owned> =
  | index(Frozen<Index<Row, K>>)
  | entries(Frozen<Entries<K>>)
  | duplicates(Frozen<List<Duplicate<K>>>)

fn free_garbage<Row: Owned + Copy, K: Key + Ordered + Copy + Owned>(table: port Table<Row, K>) {
  _ = table.take_garbage()
}

internal fn Table.take_garbage(edit self) -> List<Garbage<Row, K>> { @garbage.take() }

fn Table.discard(edit self, take status: Status<K>) {
  if take status is :duplicates(list) { @garbage.push(:duplicates(list)) }
}
