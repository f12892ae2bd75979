import cores
import liveindex {
  Conflict, IndexPlan, IndexReplaced, Range, RowId, Table, build, insert, remove_range,
}
import ./listings { Listing, Listings, ids_by, price, reference }

with Listings = Table<Listing, Int>.new()

fn add(price: Int, reference: Int) -> ignorable RowId {
  insert(Listings, Listing { price, reference })
}

// Adds five rows that aren't in order of price, two of them at one price, and indexes both fields.
fn publish_prices_and_references() -> (RowId, RowId, RowId, RowId, RowId) {
  ids = (add(300, 1), add(100, 2), add(200, 3), add(200, 4), add(400, 5))
  for plan in [
    IndexPlan { name: "price", key_of: price },
    IndexPlan { name: "reference", key_of: reference, is_unique: true },
  ] {
    build(Listings, Listings.create_index(plan))
  }

  ids
}

// Returns the keys and ids of the removed rows, which have to be just what the query gave.
fn remove_by(index: Str, range: Range<Int>) -> List<(Int, RowId)> {
  expected = Listings.range(index, range)
  expect remove_range(Listings, index, range) == expected
  expected.map(found => (found.key, found.id))
}

test "the rows between two bounds are returned in order, and are gone from every index" {
  (a, b, c, d, e) = publish_prices_and_references()
  expect remove_by("price", Range { at_least: 200, at_most: 300 }) == [(200, c), (200, d), (300, a)]
  expect Listings.size() == 2 and Listings.get(c) is none
  expect liveindex.update(Listings, a, Listing { price: 1, reference: 1 }) fails :no_such_row(a)
  expect ids_by("reference") == [b, e]
}

test "a limit clears a range in pieces" {
  (a, b, c, d, e) = publish_prices_and_references()
  piece = Range<Int> { at_most: 300, limit: 2 }
  expect remove_by("price", piece) == [(100, b), (200, c)]
  expect remove_by("price", piece) == [(200, d), (300, a)]
  expect remove_by("price", piece).is_empty()
  expect ids_by("price") == [e]
}

test "a removal can start after a key and an id" {
  (a, b, c, d, e) = publish_prices_and_references()
  expect remove_by("price", Range { after: (200, c) }) == [(200, d), (300, a), (400, e)]
  expect ids_by("price") == [b, c]
}

test "a range that has no rows removes none" {
  _ = publish_prices_and_references()
  expect remove_by("price", Range { at_least: 210, at_most: 290 }).is_empty()
  expect remove_by("price", Range { at_least: 300, at_most: 200 }).is_empty()
  expect remove_by("price", Range { limit: 0 }).is_empty()
  expect Listings.size() == 5
}

test "a removed row's unique key is free again, and its id stays dead" {
  (_, b, c, _, _) = publish_prices_and_references()
  expect remove_by("reference", Range { at_least: 2, at_most: 2 }) == [(2, b)]
  expect add(100, 2) succeeds
  expect Listings.get(b) is none
  expect add(100, 3) fails :duplicate(Conflict { index: "reference", row: c })
}

test "a removal fails as the query would, and removes nothing" {
  (a, b, c, d, e) = publish_prices_and_references()
  expect remove_range(Listings, "town", Range {}) fails :no_such_index
  _ = Listings.create_index(IndexPlan { name: "agent", key_of: reference })
  expect remove_range(Listings, "agent", Range {}) fails :still_building
  expect liveindex.drop_index(Listings, "price")
  expect remove_range(Listings, "price", Range {}) fails :no_such_index
  expect Listings.size() == 5 and ids_by("reference") == [a, b, c, d, e]
}

test "an open range empties the table, and the indexes stay" {
  (a, b, c, d, e) = publish_prices_and_references()
  expect remove_by("price", Range { limit: each(none, some(1 << 56)) })
    == [(100, b), (200, c), (200, d), (300, a), (400, e)]
  expect Listings.size() == 0
  expect Listings.list_indexes().map(info => (info.name, info.is_serving))
    == [("price", true), ("reference", true)]
  expect ids_by("price").is_empty() and ids_by("reference").is_empty()

  added = add(200, 6)
  expect Listings.find("price", 200).map(found => found.id) == [added]
}

test "a reader finds all of a range's rows or none" {
  (a, b, c, d, e) = publish_prices_and_references()
  dear = List.filled_by(1_000, n => add(500, 6 + n))
  simulate(only: [], () => cores.each(2, core => {
    if core == 0 {
      expect remove_range(Listings, "price", Range { at_least: 500 }).map(found => found.id) == dear
    } else {
      for _ in 0..5 { expect Listings.find("price", 500).size is 0 | 1_000 }
    }
  }))

  expect Listings.size() == 5 and ids_by("reference") == [a, b, c, d, e]
}

type Role = builder(liveindex.Job) | sweeper(Size) | renewer(List<RowId>)

// Returns the ids that it removed. A replacement of "price" can fail one piece, as it publishes.
fn sweep(limit: Size, job: liveindex.Job) -> List<RowId> {
  var ids = List<RowId>(), may_fail = job.name == "price"
  loop {
    piece = remove_range(Listings, "price", Range { at_most: 0, limit }) catch IndexReplaced(_) {
      expect may_fail and Listings.status("price") == :published
      may_fail = false
      continue
    }

    if piece.is_empty() { return ids }
    expect piece.all(found => found.row.price == 0)
    ids.extend(piece.map(found => found.id))
  }
}

// Returns the ids that it was in time for.
fn renew(ids: [RowId]) -> List<RowId> {
  var renewed = List<RowId>()
  for id in ids {
    listing = Listing { price: 1, reference: Int(id.slot) }
    _ = liveindex.update(Listings, id, listing) catch :no_such_row(_) { continue }
    renewed.push(id)
  }

  renewed
}

test "each listing is either renewed or removed once, and a build among the writers misses neither" {
  ids = List.filled_by(16, n => add(0, n))
  build(Listings, Listings.create_index(IndexPlan { name: "price", key_of: price }))
  plan = IndexPlan { name: each("price", "other"), key_of: price, batch_size: 2 }
  job = if plan.name == "price" {
    Listings.replace_index(plan)
  } else {
    Listings.create_index(plan)
  }

  roles: List<Role> = [:builder(job), :sweeper(2), :sweeper(3), :renewer(ids[4..].reversed())]
  written = simulate(only: [], () => cores.map(roles, role => match role {
    :builder(queued) => {
      build(Listings, queued)
      List<RowId>()
    }
    :sweeper(limit) => sweep(limit, job)
    :renewer(own) => renew(own)
  }))

  renewed = written[3].sorted()
  expect written.flatten().sorted() == ids
  expect liveindex.wait(Listings, job) == :published and Listings.size() == renewed.size
  expect ids_by("price") == renewed and ids_by(plan.name) == renewed
}
