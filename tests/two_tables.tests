import liveindex { JobOfAnotherTable, Table, build, drop_index, wait }
import tasks
import ./listings { Listing, Listings, open_site, price_plan }

locked port Flats = Table<Listing, Int>

with Listings = Table<Listing, Int>.new(), Flats = Table<Listing, Int>.new()

test "a table neither builds another's job nor answers for it" {
  if each(false, true) { build(Listings, Listings.create_index(price_plan())) }
  before = Listings.list_indexes()
  job = Flats.create_index(price_plan())

  build(Listings, job)
  expect tasks.isolated(() => wait(Listings, job)) fails JobOfAnotherTable { name: "price" }
  expect Listings.list_indexes() == before
  expect Flats.status("price") is some(:building(progress)) and progress.phase == :queued

  build(Flats, job)
  expect wait(Flats, job) == :published
}

test "a table doesn't answer for another's job, even once both have dropped the name" {
  (_, own) = open_site()
  other = Flats.create_index(price_plan())
  build(Flats, other)
  expect wait(Listings, other) fails JobOfAnotherTable { name: "price" }

  expect drop_index(Listings, "price") and drop_index(Flats, "price")
  expect wait(Listings, other) fails JobOfAnotherTable { name: "price" }
  expect wait(Flats, own) fails JobOfAnotherTable { name: "price" }
  expect wait(Listings, own) == :dropped and wait(Flats, other) == :dropped
}
