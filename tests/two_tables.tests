import liveindex { JobOfAnotherTable, Table, build, wait }
import tasks
import ./helpers { Home, Homes, price_plan }

locked port Flats = Table<Home, Int>

with Homes = Table<Home, Int>.new(), Flats = Table<Home, Int>.new()

test "a table neither builds another's job nor answers for it" {
  if each(false, true) { build(Homes, Homes.create_index(price_plan())) }
  before = Homes.list_indexes()
  job = Flats.create_index(price_plan())

  build(Homes, job)
  expect tasks.isolated(() => wait(Homes, job)) fails JobOfAnotherTable { name: "price" }
  expect Homes.list_indexes() == before
  expect Flats.status("price") is some(:building(progress)) and progress.phase == :queued

  build(Flats, job)
  expect wait(Flats, job) == :published
}
