import liveindex { Match, NameInUse, Range, Table }
import tasks
import ./listings { Listing, Listings, add_prices, ids_priced, open_site, price_plan }

with Listings = Table<Listing, Int>.new()

test "rows can be added, replaced and removed" {
  id = liveindex.insert(Listings, Listing { price: 1 })
  expect liveindex.update(Listings, id, Listing { price: 2 }) == Listing { price: 1 }
  expect Listings.get(id) == Listing { price: 2 } and Listings.size() == 1
  expect liveindex.remove(Listings, id) == Listing { price: 2 }
  expect Listings.get(id) is none and Listings.size() == 0
}

test "a removed row's id doesn't reach the row that takes its place" {
  [gone] = add_prices([1]) else panic("one listing")
  liveindex.remove(Listings, gone)
  _ = add_prices([2])
  expect liveindex.update(Listings, gone, Listing { price: 3 }) fails :no_such_row(_)
  expect liveindex.remove(Listings, gone) fails :no_such_row(_)
  expect Listings.size() == 1
}

test "an index can be queried once it's built, and not before" {
  ids = add_prices([30, 10, 30, 20, 30])
  expect Listings.find("price", 10) fails :no_such_index
  job = Listings.create_index(price_plan())
  expect Listings.find("price", 10) fails :still_building

  liveindex.build(Listings, job)
  expect Listings.find("price", 10) == [Match { key: 10, id: ids[1], row: Listing { price: 10 } }]
  expect ids_priced(30) == [ids[0], ids[2], ids[4]]
  expect ids_priced(15).is_empty()
}

test "an index of an empty table follows later writes" {
  liveindex.build(Listings, Listings.create_index(price_plan()))
  ids = add_prices([10, 20])
  liveindex.update(Listings, ids[0], Listing { price: 20 })
  expect ids_priced(10).is_empty() and ids_priced(20) == ids
  liveindex.remove(Listings, ids[1])
  expect ids_priced(20) == [ids[0]]
}

test "an answer keeps its rows as they were, and the next has an update that kept the key" {
  (ids, _) = open_site()
  kept = Listings.find("price", 200)
  changed = Listing { price: 200, reference: 7 }
  liveindex.update(Listings, ids[1], changed)
  expect kept == [Match { key: 200, id: ids[1], row: Listing { price: 200 } }]

  current: List<Match<Listing, Int>> = [Match { key: 200, id: ids[1], row: changed }]
  expect Listings.find("price", 200) == current
  expect liveindex.remove_range(Listings, "price", Range { at_least: 200, limit: 1 }) == current
}

test "a name can't be used twice" {
  job = Listings.create_index(price_plan())
  expect Listings.create_index(price_plan()) fails NameInUse { name: "price" }
  liveindex.build(Listings, job)
  expect Listings.create_index(price_plan()) fails NameInUse { name: "price" }
}

test "a job that's run again changes nothing" {
  ids = add_prices([10])
  job = Listings.create_index(price_plan())
  liveindex.build(Listings, job)
  liveindex.build(Listings, job)
  expect ids_priced(10) == ids
}

test "a wait ends with the build, or at its time limit" {
  expect Listings.status("price") is none
  job = Listings.create_index(price_plan())
  expect liveindex.wait(Listings, job, 1s) is :building(progress) and progress.phase == :queued
  expect tasks.limit_waits(1s, () => liveindex.wait(Listings, job)) fails :timed_out

  (status, _) = tasks.all(() => liveindex.wait(Listings, job), () => liveindex.build(Listings, job))
  expect status == :published
}

test "a build that's canceled in the queue never runs, and its name is free again" {
  ids = add_prices([10])
  first = Listings.create_index(price_plan())
  expect Listings.cancel("price")
  expect liveindex.wait(Listings, first) == :canceled

  second = Listings.create_index(price_plan())
  liveindex.build(Listings, first)
  expect Listings.status("price") is some(:building(progress)) and progress.phase == :queued
  liveindex.build(Listings, second)
  expect not Listings.cancel("price")
  expect ids_priced(10) == ids
}

test "a wait doesn't go on to a later build of the same name" {
  first = Listings.create_index(price_plan())
  (status, _) = tasks.all(
    () => liveindex.wait(Listings, first),
    () => {
      _ = tasks.sleep(1s)
      expect Listings.cancel("price")
      _ = Listings.create_index(price_plan())
    },
  )

  expect status == :replaced
}

test "a builder that passes its deadline cancels its build" {
  _ = add_prices([10])
  job = Listings.create_index(price_plan())
  tasks.limit_waits(1s, () => {
    _ = tasks.sleep(2s)
    liveindex.build(Listings, job)
  })

  expect Listings.status("price") == :canceled
}
