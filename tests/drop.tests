import liveindex { IndexPlan, Table, build, drop_index, wait }
import ./listings {
  Listing, Addresses, add_postcode, capitals_plan, clash_with, ids_at, publish_postcodes,
  written_plan,
}

with Addresses = Table<Listing, Text>.new()

test "a drop removes the index, leaves the rows and frees the name" {
  (a, b, c, first) = publish_postcodes(is_unique: true)
  expect drop_index(Addresses, "postcode")
  expect ids_at("N2") fails :no_such_index
  expect Addresses.status("postcode") == :dropped and wait(Addresses, first) == :dropped
  expect [a, b, c].filter_map(id => Addresses.get(id)).map(row => row.postcode)
    == ["sw1", "SW1", "N2"]
  d = add_postcode("N2")

  expect not drop_index(Addresses, "postcode")
  expect Addresses.replace_index(written_plan()) fails :not_published
  expect Addresses.status("postcode") == :dropped

  second = Addresses.create_index(written_plan())
  expect wait(Addresses, first) == :replaced
  expect not drop_index(Addresses, "postcode")
  build(Addresses, second)
  expect wait(Addresses, second) == :published and ids_at("N2") == [c, d]
}

test "a drop of a name that was never used changes nothing" {
  expect not drop_index(Addresses, "postcode")
  expect Addresses.status("postcode") is none
}

test "only the job whose index was dropped gives dropped" {
  (_, _, _, first) = publish_postcodes()
  second = Addresses.replace_index(capitals_plan())
  build(Addresses, second)
  third = Addresses.replace_index(capitals_plan(is_unique: true))
  build(Addresses, third)
  duplicates = wait(Addresses, third)
  expect duplicates is :duplicates(_)

  expect drop_index(Addresses, "postcode")
  expect Addresses.status("postcode") == :dropped
  expect [first, second, third].map(job => wait(Addresses, job))
    == [:replaced, :dropped, duplicates]

  _ = Addresses.create_index(written_plan())
  expect Addresses.cancel("postcode") and Addresses.status("postcode") == :canceled
  expect [first, second, third].all(job => wait(Addresses, job) == :replaced)
}

fn no_key(_listing: Listing) -> Text { panic("there's no key for any row") }

test "no write after a drop runs the index's key function" {
  build(Addresses, Addresses.create_index(IndexPlan { name: "postcode", key_of: no_key }))
  expect drop_index(Addresses, "postcode")
  liveindex.remove(Addresses, add_postcode("N2"))
}

// A write that breaks several unique indexes is refused by the oldest.
test "dropping or replacing one index doesn't change which of the others refuses a write" {
  build(Addresses, Addresses.create_index(IndexPlan { ..written_plan(), name: "spare" }))
  (_, _, c, _) = publish_postcodes(is_unique: true)
  build(Addresses, Addresses.create_index(IndexPlan {
    ..written_plan(is_unique: true),
    name: "later",
  }))

  expect drop_index(Addresses, "spare")
  expect add_postcode("N2") fails :duplicate(clash_with(c))
  build(Addresses, Addresses.replace_index(written_plan(is_unique: true)))
  expect add_postcode("N2") fails :duplicate(clash_with(c))
}
