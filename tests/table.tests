import liveindex { Match, NameInUse, Table }
import tasks
import ./helpers { Home, Homes, add_homes, ids_priced, price_plan }

with Homes = Table<Home, Int>.new()

test "rows can be added, replaced and removed" {
  id = liveindex.insert(Homes, Home { price: 1 })
  expect liveindex.update(Homes, id, Home { price: 2 }) == Home { price: 1 }
  expect Homes.get(id) == Home { price: 2 } and Homes.size() == 1
  expect liveindex.remove(Homes, id) == Home { price: 2 }
  expect Homes.get(id) is none and Homes.size() == 0
}

test "a removed row's id doesn't reach the row that takes its place" {
  [gone] = add_homes([1]) else panic("one home")
  liveindex.remove(Homes, gone)
  _ = add_homes([2])
  expect liveindex.update(Homes, gone, Home { price: 3 }) fails :no_such_row(_)
  expect liveindex.remove(Homes, gone) fails :no_such_row(_)
  expect Homes.size() == 1
}

test "an index can be queried once it's built, and not before" {
  ids = add_homes([30, 10, 30, 20, 30])
  expect Homes.find("price", 10) fails :no_such_index
  job = Homes.create_index(price_plan())
  expect Homes.find("price", 10) fails :still_building

  liveindex.build(Homes, job)
  expect Homes.find("price", 10) == [Match { key: 10, id: ids[1], row: Home { price: 10 } }]
  expect ids_priced(30) == [ids[0], ids[2], ids[4]]
  expect ids_priced(15).is_empty()
}

test "an index of an empty table follows later writes" {
  liveindex.build(Homes, Homes.create_index(price_plan()))
  ids = add_homes([10, 20])
  liveindex.update(Homes, ids[0], Home { price: 20 })
  expect ids_priced(10).is_empty() and ids_priced(20) == ids
  liveindex.remove(Homes, ids[1])
  expect ids_priced(20) == [ids[0]]
}

test "a name can't be used twice" {
  job = Homes.create_index(price_plan())
  expect Homes.create_index(price_plan()) fails NameInUse { name: "price" }
  liveindex.build(Homes, job)
  expect Homes.create_index(price_plan()) fails NameInUse { name: "price" }
}

test "a job that's run again changes nothing" {
  ids = add_homes([10])
  job = Homes.create_index(price_plan())
  liveindex.build(Homes, job)
  liveindex.build(Homes, job)
  expect ids_priced(10) == ids
}

test "a wait ends with the build, or at its time limit" {
  expect Homes.status("price") is none
  job = Homes.create_index(price_plan())
  expect liveindex.wait(Homes, job, 1s) is :building(progress) and progress.phase == :queued
  expect tasks.limit_waits(1s, () => liveindex.wait(Homes, job)) fails :timed_out

  (status, _) = tasks.all(() => liveindex.wait(Homes, job), () => liveindex.build(Homes, job))
  expect status == :published
}

test "a build that's canceled in the queue never runs, and its name is free again" {
  ids = add_homes([10])
  first = Homes.create_index(price_plan())
  expect Homes.cancel("price")
  expect liveindex.wait(Homes, first) == :canceled

  second = Homes.create_index(price_plan())
  liveindex.build(Homes, first)
  expect Homes.status("price") is some(:building(progress)) and progress.phase == :queued
  liveindex.build(Homes, second)
  expect not Homes.cancel("price")
  expect ids_priced(10) == ids
}

test "a wait doesn't go on to a later build of the same name" {
  first = Homes.create_index(price_plan())
  (status, _) = tasks.all(
    () => liveindex.wait(Homes, first),
    () => {
      _ = tasks.sleep(1s)
      expect Homes.cancel("price")
      _ = Homes.create_index(price_plan())
    },
  )

  expect status == :replaced
}

test "a builder that passes its deadline cancels its build" {
  _ = add_homes([10])
  job = Homes.create_index(price_plan())
  tasks.limit_waits(1s, () => {
    _ = tasks.sleep(2s)
    liveindex.build(Homes, job)
  })

  expect Homes.status("price") == :canceled
}
