import liveindex { IndexPlan, Table, build, drop_index, wait }
import ./postcodes {
  Listing, Listings, add, capitals_plan, clash_with, ids_at, open_site, written_plan,
}

with Listings = Table<Listing, Text>.new()

test "a drop removes the index, leaves the rows and frees the name" {
  (a, b, c, first) = open_site(is_unique: true)
  expect drop_index(Listings, "postcode")
  expect ids_at("N2") fails :no_such_index
  expect Listings.status("postcode") == :dropped and wait(Listings, first) == :dropped
  expect [a, b, c].filter_map(id => Listings.get(id)).map(row => row.postcode)
    == ["sw1", "SW1", "N2"]
  d = add("N2")

  expect not drop_index(Listings, "postcode")
  expect Listings.replace_index(written_plan()) fails :not_published
  expect Listings.status("postcode") == :dropped

  second = Listings.create_index(written_plan())
  expect wait(Listings, first) == :replaced
  expect not drop_index(Listings, "postcode")
  build(Listings, second)
  expect wait(Listings, second) == :published and ids_at("N2") == [c, d]
}

test "a drop of a name that was never used changes nothing" {
  expect not drop_index(Listings, "postcode")
  expect Listings.status("postcode") is none
}

test "only the job whose index was dropped gives dropped" {
  (_, _, _, first) = open_site()
  second = Listings.replace_index(capitals_plan())
  build(Listings, second)
  third = Listings.replace_index(capitals_plan(is_unique: true))
  build(Listings, third)
  duplicates = wait(Listings, third)
  expect duplicates is :duplicates(_)

  expect drop_index(Listings, "postcode")
  expect Listings.status("postcode") == :dropped
  expect [first, second, third].map(job => wait(Listings, job)) == [:replaced, :dropped, duplicates]

  _ = Listings.create_index(written_plan())
  expect Listings.cancel("postcode") and Listings.status("postcode") == :canceled
  expect [first, second, third].all(job => wait(Listings, job) == :replaced)
}

fn no_key(_listing: Listing) -> Text { panic("there's no key for any row") }

test "no write after a drop runs the index's key function" {
  build(Listings, Listings.create_index(IndexPlan { name: "postcode", key_of: no_key }))
  expect drop_index(Listings, "postcode")
  liveindex.remove(Listings, add("N2"))
}

// A write that breaks several unique indexes is refused by the oldest.
test "dropping or replacing one index doesn't change which of the others refuses a write" {
  build(Listings, Listings.create_index(IndexPlan { ..written_plan(), name: "spare" }))
  (_, _, c, _) = open_site(is_unique: true)
  build(Listings, Listings.create_index(IndexPlan {
    ..written_plan(is_unique: true),
    name: "later",
  }))

  expect drop_index(Listings, "spare")
  expect add("N2") fails :duplicate(clash_with(c))
  build(Listings, Listings.replace_index(written_plan(is_unique: true)))
  expect add("N2") fails :duplicate(clash_with(c))
}
