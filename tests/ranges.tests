import liveindex { IndexPlan, Range, RowId, Table }
import ./listings { Listing, Listings, add_prices, price_plan }

with Listings = Table<Listing, Int>.new()

fn prices_in(range: Range<Int>) -> List<Int> {
  Listings.range("price", range).map(found => found.key)
}

test "a range includes both of its ends, and either may be left open" {
  _ = add_prices([40, 10, 30, 20, 30])
  liveindex.build(Listings, Listings.create_index(price_plan()))
  expect prices_in(Range {}) == [10, 20, 30, 30, 40]
  expect prices_in(Range { at_least: 20, at_most: 30 }) == [20, 30, 30]
  expect prices_in(Range { at_least: 31 }) == [40]
  expect prices_in(Range { at_most: 19 }) == [10]
  expect prices_in(Range { at_least: 30, at_most: 20 }).is_empty()
  expect prices_in(Range { limit: 2 }) == [10, 20]
  expect prices_in(Range { limit: 0 }).is_empty()
}

test "pages give each row once, even if they end among equal keys" {
  ids = add_prices([1, 1, 1, 1, 2, 2, 3])
  liveindex.build(Listings, Listings.create_index(price_plan()))
  var range = Range<Int> { limit: each(1..4) }, seen = List<RowId>()
  loop {
    page = Listings.range("price", range)
    last = page.last() else break
    seen.extend(page.map(found => found.id))
    range.after = (last.key, last.id)
  }

  expect seen == ids
}

test "a page goes on with the row that has taken the place of the last one" {
  ids = add_prices([1, 1, 1])
  liveindex.build(Listings, Listings.create_index(price_plan()))
  liveindex.remove(Listings, ids[1])
  after_gone = Range<Int> { after: (1, ids[1]), at_least: each(0, 1) }
  expect Listings.range("price", after_gone).map(found => found.id) == [ids[2]]
  newer = liveindex.insert(Listings, Listing { price: 1 })
  expect Listings.range("price", after_gone).map(found => found.id) == [newer, ids[2]]

  beyond = RowId { slot: each(3, u32.max_value()), generation: 0 }
  expect prices_in(Range { after: (1, beyond) }).is_empty()
  expect prices_in(Range { after: (0, beyond) }) == [1, 1, 1]
  expect prices_in(Range { after: (1, ids[0]), at_least: 2 }).is_empty()
}

locked port Streets = Table<Text, Text>

fn lower_case(street: Text) -> Text { street.lower_ascii() }

test "keys can be text" with Streets = Table<Text, Text>.new() {
  for street in ["Elm", "ash", "Birch", "oak"] { liveindex.insert(Streets, street) }
  liveindex.build(Streets, Streets.create_index(IndexPlan { name: "name", key_of: lower_case }))
  found = Streets.range("name", Range { at_least: "b", at_most: "f" })
  expect found.map(street => street.row) == ["Birch", "Elm"]
}
