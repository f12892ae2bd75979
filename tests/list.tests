import liveindex { IndexInfo, IndexPlan, Progress, Table, build }
import ./postcodes { Listings, Listing, capitals_plan, open_site, written_plan }

with Listings = Table<Listing, Text>.new()

const queued = Progress {
  phase: :queued,
  slots_scanned: 0,
  slots_to_scan: 3,
  changes_taken: 0,
  changes_waiting: 0,
  is_slowing_writers: false,
}

test "the list has each name with an index or a build, in order" {
  expect Listings.list_indexes().is_empty()

  _ = open_site()
  unique_plan = written_plan(is_unique: true)
  build(Listings, Listings.create_index(IndexPlan { ..unique_plan, name: "reference" }))
  _ = Listings.create_index(IndexPlan { ..written_plan(), name: "town" })
  expect Listings.cancel("town")
  _ = Listings.replace_index(capitals_plan(is_unique: true))
  _ = Listings.create_index(IndexPlan {
    ..written_plan(is_unique: each(false, true)),
    name: "agent",
  })

  expect Listings.list_indexes() == [
    IndexInfo { name: "agent", is_serving: false, is_unique: false, progress: queued },
    IndexInfo { name: "postcode", is_serving: true, is_unique: false, progress: queued },
    IndexInfo { name: "reference", is_serving: true, is_unique: true, progress: none },
  ]
}
