import liveindex { Conflict, Duplicate, IndexPlan, Table }
import ./listings { Listing, Listings, add_prices, ids_priced, price_plan }

with Listings = Table<Listing, Int>.new()

fn build_unique() {
  liveindex.build(Listings, Listings.create_index(price_plan(is_unique: true)))
}

test "a failed build names every row that's in its way, and can be tried again" {
  ids = add_prices([30, 10, 30, 20, 10, 30])
  build_unique()
  expect Listings.status("price") is some(:duplicates(found))
    and found.value == [
      Duplicate { key: 10, rows: [ids[1], ids[4]] },
      Duplicate { key: 30, rows: [ids[0], ids[2], ids[5]] },
    ]
  expect Listings.find("price", 20) fails :no_such_index

  for at in [2, 4, 5] { liveindex.remove(Listings, ids[at]) }
  build_unique()
  expect Listings.status("price") == :published
}

test "a failed build isn't called published when an index that isn't unique takes its name" {
  _ = add_prices([10, 10])
  failed = Listings.create_index(price_plan(is_unique: true))
  liveindex.build(Listings, failed)
  liveindex.build(Listings, Listings.create_index(price_plan()))
  expect liveindex.wait(Listings, failed) == :replaced
}

test "a published unique index refuses a duplicate, and the write changes nothing" {
  ids = add_prices([10, 20])
  build_unique()
  conflict = Conflict { index: "price", row: ids[0] }
  expect liveindex.insert(Listings, Listing { price: 10 }) fails :duplicate(conflict)
  expect liveindex.update(Listings, ids[1], Listing { price: 10 }) fails :duplicate(conflict)
  expect Listings.size() == 2 and ids_priced(10) == [ids[0]] and ids_priced(20) == [ids[1]]
}

test "a row may keep its own key, or take one that was given up" {
  ids = add_prices([10, 20])
  build_unique()
  liveindex.update(Listings, ids[0], Listing { price: 10, reference: 4 })
  liveindex.remove(Listings, ids[0])
  liveindex.update(Listings, ids[1], Listing { price: 10 })
  expect ids_priced(10) == [ids[1]]
}

test "a refusal names the index and the row that's in the way" {
  _ = add_prices([10, 20])
  build_unique()
  message = ("{liveindex.insert(Listings, Listing { price: 20 })}") catch e { "{e}" }
  expect message == "row 1.0 already has that price"
}
