// What a name's status and its jobs' waits give, as builds come and go.

import liveindex {
  Conflict, Duplicate, Job, Range, Status, Table, build, drop_index, remove_range, wait,
}
import tasks
import ./listings { Listing, Listings, ids_priced, open_site, price_plan, thousands_plan }

with Listings = Table<Listing, Int>.new()

fn endings(jobs: [Job]) -> List<Status<Int>> { jobs.map(job => wait(Listings, job)) }

test "a drop cancels a replacement that nobody took, and both are replaced once the name is used" {
  (_, first) = open_site()
  left_queued = tasks.isolated(() => Listings.replace_index(price_plan()))
  expect drop_index(Listings, "price")
  build(Listings, left_queued)
  expect Listings.status("price") == :dropped
  expect endings([first, left_queued]) == [:dropped, :canceled]
  expect Listings.list_indexes().is_empty()

  _ = Listings.create_index(price_plan())
  expect Listings.status("price") is some(:building(progress)) and progress.phase == :queued
  expect endings([first, left_queued]) == [:replaced, :replaced]
}

test "a replacement that gives way is replaced at once, and the index that serves only later" {
  (ids, first) = open_site()
  left_queued = tasks.isolated(() => Listings.replace_index(thousands_plan(is_unique: true)))
  last = Listings.replace_index(thousands_plan())
  expect Listings.list_indexes() is [info]
    and info.name == "price"
    and info.is_serving
    and not info.is_unique
    and info.progress is not none
  expect endings([first, left_queued]) == [:published, :replaced]

  for job in [left_queued, last] { build(Listings, job) }
  expect endings([first, left_queued, last]) == [:replaced, :replaced, :published]
  expect ids_priced(0) == ids[..2]
}

test "a failed replacement's status names its duplicates even after they're mended" {
  (ids, first) = open_site()
  plan = thousands_plan(is_unique: true)
  failure = Status<Int>.duplicates(Frozen.of([Duplicate { key: 0, rows: [ids[0], ids[1]] }]))
  build(Listings, Listings.replace_index(plan))
  expect Listings.status("price") == failure

  expect remove_range(Listings, "price", Range { at_most: 100 }).map(found => found.id) == [ids[0]]
  expect Listings.status("price") == failure and wait(Listings, first) == :published

  build(Listings, Listings.replace_index(plan))
  expect Listings.status("price") == :published
  conflict = Conflict { index: "price", row: ids[1] }
  expect liveindex.insert(Listings, Listing { price: 999 }) fails :duplicate(conflict)
}
