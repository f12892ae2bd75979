import liveindex { IndexInfo, IndexPlan, Progress, Table, build }
import ./listings {
  Addresses, Listing, Listings, capitals_plan, price_plan, publish_postcodes, written_plan,
}

with Addresses = Table<Listing, Text>.new()

const queued = Progress {
  phase: :queued,
  slots_scanned: 0,
  slots_to_scan: 3,
  changes_taken: 0,
  changes_waiting: 0,
  is_slowing_writers: false,
}

test "the list has each name with an index or a build, in order" {
  expect Addresses.list_indexes().is_empty()

  _ = publish_postcodes()
  unique_plan = written_plan(is_unique: true)
  build(Addresses, Addresses.create_index(IndexPlan { ..unique_plan, name: "reference" }))
  _ = Addresses.create_index(IndexPlan { ..written_plan(), name: "town" })
  expect Addresses.cancel("town")
  _ = Addresses.replace_index(capitals_plan(is_unique: true))
  _ = Addresses.create_index(IndexPlan {
    ..written_plan(is_unique: each(false, true)),
    name: "agent",
  })

  expect Addresses.list_indexes() == [
    IndexInfo { name: "agent", is_serving: false, is_unique: false, progress: queued },
    IndexInfo { name: "postcode", is_serving: true, is_unique: false, progress: queued },
    IndexInfo { name: "reference", is_serving: true, is_unique: true, progress: none },
  ]
}

test "names are listed in order of their bytes, and differ if their case does"
    with Listings = Table<Listing, Int>.new() {
  for name in ["école", "agent", "", "Zone", "Agent"] {
    build(Listings, Listings.create_index(IndexPlan { ..price_plan(), name }))
  }

  expect Listings.list_indexes().map(info => info.name) == ["", "Agent", "Zone", "agent", "école"]

  expect liveindex.drop_index(Listings, "agent")
  expect Listings.status("agent") == :dropped and Listings.status("Agent") == :published
  id = liveindex.insert(Listings, Listing { price: 100 })
  expect Listings.find("", 100).map(found => found.id) == [id]
}
