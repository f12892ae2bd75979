// An index's key function, as the table stores it.

// A stored function owns its arguments, which may be a large lookup table. So the table, its builds
// and their builders all share one, and nothing copies it.
pub type KeyOf<Row, K> = Frozen<KeyFunction<Row, K>>
pub data KeyFunction<Row, K> { call: fn(Row) -> K }

pub fn share<Row, K>(take key_of: fn(Row) -> K) -> KeyOf<Row, K> {
  Frozen.of(KeyFunction { call: key_of })
}
