// Jobs that outlive the request that queued them.

import liveindex { Job, NameInUse, Phase, Table, build, wait }
import sim
import tasks
import ./listings { Listing, Listings, add_prices, ids_priced, price_plan }

// How a request hands out its job before it's stopped.
type Tray { jobs: List<Job> = [] }

fn Tray.put(edit self, take job: Job) { @jobs.push(job) }
fn Tray.first(self) -> Job { @jobs[0] }

shared port Handed = Tray { put, first }

with Listings = Table<Listing, Int>.new(), Handed = Tray {}

// Runs a request that queues a job, and panics an hour later.
fn queue_and_crash(queue: concurrent fn() -> Job) {
  sim.allow_panics(1)
  tasks.isolated(() => {
    Handed.put(queue())
    if tasks.sleep(1h) is :woke { panic("the request crashed") }
  }) catch tasks.StopReport(_) {}
}

fn phase() -> Phase? {
  if Listings.status("price") is some(:building(progress)) { progress.phase } else { none }
}

test "a first build that nobody took gives way once its request has panicked" {
  ids = add_prices([10])
  queue_and_crash(() => Listings.create_index(price_plan()))
  first = Handed.first()
  expect phase() == :queued
  expect Listings.replace_index(price_plan()) fails :not_published
  expect phase() == :queued and wait(Listings, first, 1s) is :building(_)

  (second, ending) = tasks.all(
    () => {
      _ = tasks.sleep(1m)
      Listings.create_index(price_plan())
    },
    () => wait(Listings, first),
  )

  expect ending == :replaced and wait(Listings, first) == :replaced
  build(Listings, first)
  expect phase() == :queued
  build(Listings, second)
  expect wait(Listings, second) == :published and ids_priced(10) == ids
}

test "a job can be built after its request has ended, and then doesn't give way" {
  _ = add_prices([10, 20, 30])
  build(Listings, Listings.create_index(price_plan()))
  job = tasks.isolated(() => Listings.replace_index(price_plan()))
  expect Listings.create_index(price_plan()) fails NameInUse { name: "price" }

  _ = tasks.all(
    () => build(Listings, job),
    () => {
      while phase() == :queued { _ = tasks.yield_now() }
      expect phase() is not none
      expect Listings.replace_index(price_plan()) fails :already_being_replaced
    },
  )

  expect wait(Listings, job) == :published
}

test "a replacement that nobody took holds its name only until its request is stopped" {
  ids = add_prices([10])
  build(Listings, Listings.create_index(price_plan()))
  _ = tasks.all(
    () => queue_and_crash(() => Listings.replace_index(price_plan())),
    () => {
      _ = tasks.sleep(1m)
      expect Listings.replace_index(price_plan()) fails :already_being_replaced
      expect ids_priced(10) == ids
    },
  )

  expect ids_priced(10) == ids
  second = Listings.replace_index(price_plan())
  expect ids_priced(10) == ids and wait(Listings, Handed.first()) == :replaced
  build(Listings, second)
  expect ids_priced(10) == ids and wait(Listings, second) == :published
}
