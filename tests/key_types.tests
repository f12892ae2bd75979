// Some types of key are packed and the rest aren't, which a caller shouldn't be able to tell.

import liveindex { Duplicate, IndexPlan, Range, Table }

data Plot { street: Text, number: Int }

Plot is Ordered

locked port Plots = Table<Plot, Plot>
locked port Pairs = Table<(Text, Int), (Text, Int)>

fn same<K: Copy + Owned>(row: K) -> K { row }

// These ask no more of K than the package's callers always had to.
fn new_table<K: Key + Ordered + Copy + Owned>() -> Table<K, K> { Table<K, K>.new() }

// The keys must ascend.
fn expect_unique_index<K: Key + Ordered + Copy + Owned>(table: port Table<K, K>, keys: [K]) {
  ids = [2, 0, 1, 0].map(at => liveindex.insert(table, keys[at]))
  plan = IndexPlan<K, K> { name: "key", key_of: same<K>, is_unique: true }
  liveindex.build(table, table.create_index(plan))
  expect table.status("key") is some(:duplicates(found))
    and found.value == [Duplicate { key: keys[0], rows: [ids[1], ids[3]] }]

  liveindex.remove(table, ids[1])
  liveindex.build(table, table.create_index(plan))
  expect liveindex.update(table, ids[0], keys[1]) fails :duplicate(_)
  liveindex.update(table, ids[2], keys[3])
  expect table.find("key", keys[1]).is_empty()
  expect table.range("key", Range { at_least: keys[1] }).map(found => (found.key, found.id))
    == [(keys[2], ids[0]), (keys[3], ids[2])]
}

const addresses: List<(Text, Int)> = [("", 5), ("Elm", -1), ("Elm", 0), ("Elm Row", -9)]

test "keys can be tuples" with Pairs = new_table<(Text, Int)>() {
  expect_unique_index(Pairs, addresses)
}

test "keys can be records" with Plots = new_table<Plot>() {
  expect_unique_index(Plots, addresses.map(((street, number)) => Plot { street, number }))
}

locked port Notes = Table<Text, Text>

test "a table that's large enough to be sampled is indexed, whether its keys are short or long"
    with Notes = new_table<Text>() {
  set_time_limit(120s)
  padding = ".".repeat(each(0, 150))
  ids = List.filled_by(12_500, n => liveindex.insert(Notes, "{n * 7 % 12_500 + 10_000}{padding}"))
  liveindex.remove(Notes, ids[0])
  plan = IndexPlan<Text, Text> { name: "text", key_of: same<Text>, is_unique: true }
  liveindex.build(Notes, Notes.create_index(plan))
  expect Notes.range("text", Range {}).map(found => found.key)
    == List.filled_by(12_499, n => "{n + 10_001}{padding}")
}
