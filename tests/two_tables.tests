import liveindex { JobOfAnotherTable, Table, build, wait }
import tasks
import ./listings { Listing, Listings, price_plan }

locked port Flats = Table<Listing, Int>

with Listings = Table<Listing, Int>.new(), Flats = Table<Listing, Int>.new()

test "a table neither builds another's job nor answers for it" {
  if each(false, true) { build(Listings, Listings.create_index(price_plan())) }
  before = Listings.list_indexes()
  job = Flats.create_index(price_plan())

  build(Listings, job)
  expect tasks.isolated(() => wait(Listings, job)) fails JobOfAnotherTable { name: "price" }
  expect Listings.list_indexes() == before
  expect Flats.status("price") is some(:building(progress)) and progress.phase == :queued

  build(Flats, job)
  expect wait(Flats, job) == :published
}
