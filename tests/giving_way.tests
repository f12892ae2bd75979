// Jobs that outlive the request that queued them.

import liveindex { Job, NameInUse, Phase, Table, build, wait }
import sim
import tasks
import ./helpers { Home, Homes, add_homes, ids_priced, price_plan }

// How a request hands out its job before it's stopped.
type Tray { jobs: List<Job> = [] }

fn Tray.put(edit self, take job: Job) { @jobs.push(job) }
fn Tray.first(self) -> Job { @jobs[0] }

shared port Handed = Tray { put, first }

with Homes = Table<Home, Int>.new(), Handed = Tray {}

// Runs a request that queues a job, and panics an hour later.
fn queue_and_crash(queue: concurrent fn() -> Job) {
  sim.allow_panics(1)
  tasks.isolated(() => {
    Handed.put(queue())
    if tasks.sleep(1h) is :woke { panic("the request crashed") }
  }) catch tasks.StopReport(_) {}
}

fn phase() -> Phase? {
  if Homes.status("price") is some(:building(progress)) { progress.phase } else { none }
}

test "a first build that nobody took gives way once its request has panicked" {
  ids = add_homes([10])
  queue_and_crash(() => Homes.create_index(price_plan()))
  first = Handed.first()
  expect phase() == :queued
  expect Homes.replace_index(price_plan()) fails :not_published
  expect phase() == :queued and wait(Homes, first, 1s) is :building(_)

  (second, ending) = tasks.all(
    () => {
      _ = tasks.sleep(1m)
      Homes.create_index(price_plan())
    },
    () => wait(Homes, first),
  )

  expect ending == :replaced and wait(Homes, first) == :replaced
  build(Homes, first)
  expect phase() == :queued
  build(Homes, second)
  expect wait(Homes, second) == :published and ids_priced(10) == ids
}

test "a job can be built after its request has ended, and then doesn't give way" {
  _ = add_homes([10, 20, 30])
  build(Homes, Homes.create_index(price_plan()))
  job = tasks.isolated(() => Homes.replace_index(price_plan()))
  expect Homes.create_index(price_plan()) fails NameInUse { name: "price" }

  _ = tasks.all(
    () => build(Homes, job),
    () => {
      while phase() == :queued { _ = tasks.yield_now() }
      expect phase() is not none
      expect Homes.replace_index(price_plan()) fails :already_being_replaced
    },
  )

  expect wait(Homes, job) == :published
}

test "a replacement that nobody took holds its name only until its request is stopped" {
  ids = add_homes([10])
  build(Homes, Homes.create_index(price_plan()))
  _ = tasks.all(
    () => queue_and_crash(() => Homes.replace_index(price_plan())),
    () => {
      _ = tasks.sleep(1m)
      expect Homes.replace_index(price_plan()) fails :already_being_replaced
      expect ids_priced(10) == ids
    },
  )

  expect ids_priced(10) == ids
  second = Homes.replace_index(price_plan())
  expect ids_priced(10) == ids and wait(Homes, Handed.first()) == :replaced
  build(Homes, second)
  expect ids_priced(10) == ids and wait(Homes, second) == :published
}
