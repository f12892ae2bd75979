// Freeing large values. That can take over 100 ms, so a method sets them aside, and a function that
// doesn't hold the table's lock frees them.

part of liveindex

// Each is frozen, so that it isn't copied on its way out to a request or `tasks.isolated`.
type Garbage<Row: Owned + Copy, K: Key + Ordered + Copy + Owned> =
  | index(Frozen<Index<Row, K>>)
  | entries(Frozen<Entries<K>>)
  | duplicates(Frozen<List<Duplicate<K>>>)
  | key_of(KeyOf<Row, K>)

// A program can have any number of plans refused, and never call a function that frees them. Past
// this many they're freed under the lock, since a pause is better than running out of memory.
const most_discarded_key_functions = 32

fn free_garbage<Row: Owned + Copy, K: Key + Ordered + Copy + Owned>(table: port Table<Row, K>) {
  _ = table.take_garbage()
}

internal fn Table.take_garbage(edit self) -> List<Garbage<Row, K>> { @garbage.take() }

fn Table.discard(edit self, take failure: Failure<K>) {
  if take failure is :duplicates(list) { @garbage.push(:duplicates(list)) }
}

// For a key function that no builder will come back for.
fn Table.discard_key_of(edit self, take key_of: KeyOf<Row, K>) {
  if @garbage.count(item => item is :key_of(_)) < most_discarded_key_functions {
    @garbage.push(:key_of(key_of))
  }
}
