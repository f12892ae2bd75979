// Range removals that a build holds back.

import ./tests/listings {
  Listing, Listings, ids_by, open_site, price_plan, thousands_plan, town_plan,
}

with Pairs = Table<Pair, Int>.new(), Listings = Table<Listing, Int>.new()

// Waiting for room in a build's backlog.

// Row n has n in both fields, and "right" is published. A build of "left" has the first 20 rows
// waiting in its log, and has just begun to slow writers. Each batch lets them add one more.
fn slow_writers() -> (List<RowId>, Job, Stage<Pair, Int>) {
  ids = List.filled_by(30, n => insert(Pairs, Pair { left: n, right: n }))
  publish_right_index()
  job = Pairs.create_index(plan_on(:left).in_batches_of(2))
  var stage = begin_on(Pairs, job)
  while stage is :scanning(_) { stage = next_stage(Pairs, job, stage) }
  for n in 0..20 { update(Pairs, ids[n], Pair { left: -1, right: n }) }
  for _ in 0..2 {
    stage = next_stage(Pairs, job, stage)
    if progress_of(job).is_slowing_writers { break }
    for n in 0..2 { update(Pairs, ids[n], Pair { left: -2, right: n }) }
  }

  expect progress_of(job).is_slowing_writers and progress_of(job).changes_waiting == 18
  (ids, job, stage)
}

fn remove_from(right: Int) -> List<RowId> {
  remove_range(Pairs, "right", Range { at_least: right }).map(found => found.id)
}

fn sorted_ids_by(index: Str) -> List<RowId> {
  Pairs.range(index, Range {}).map(found => found.id).sorted()
}

test "a slowed range removal waits whole, for just the batches that earn its rows" {
  (ids, job, slowed) = slow_writers()
  (stage, removed) = tasks.all(
    () => {
      var next = slowed
      for _ in 0..3 {
        _ = tasks.sleep(1m)
        expect Pairs.size() == 30
        next = next_stage(Pairs, job, next)
      }

      next
    },
    () => remove_from(26),
  )

  expect removed == ids[26..] and Pairs.is_holding_writers(job, 1)
  finish_build(Pairs, job, stage)
  expect sorted_ids_by("left") == ids[..26]
}

test "a range removal doesn't wait for rows that are in the log already" {
  (ids, job, stage) = slow_writers()
  expect remove_range(Pairs, "right", Range { at_least: 10, at_most: 20 }).size == 11
  finish_build(Pairs, job, stage)
  expect sorted_ids_by("left") == ids[..10] + ids[21..]
}

test "a range removal that's too large to earn goes on when the build ends, however it does" {
  (ids, job, stage) = slow_writers()
  is_canceled = each(false, true)
  (_, removed) = tasks.all(
    () => {
      _ = tasks.sleep(1h)
      expect Pairs.size() == 30
      if is_canceled { expect Pairs.cancel("left") }
      finish_build(Pairs, job, stage)
    },
    () => remove_from(0),
  )

  expect removed == ids and Pairs.size() == 0
  expect if is_canceled { wait(Pairs, job) == :canceled } else { sorted_ids_by("left").is_empty() }
}

test "a range removal that has waited keeps a row that was renewed, and takes one that came" {
  (ids, job, stage) = slow_writers()
  (_, removed) = tasks.all(
    () => {
      _ = tasks.sleep(1h)
      update(Pairs, ids[27], Pair { left: 27, right: 0 })
      update(Pairs, ids[25], Pair { left: 25, right: 99 })
      finish_build(Pairs, job, stage)
    },
    () => remove_from(26),
  )

  expect removed == [ids[26], ids[28], ids[29], ids[25]]
  expect sorted_ids_by("left") == ids[..25] + [ids[27]]
}

test "a held range removal removes nothing if it runs out of time, or its index is dropped" {
  (_, job, stage) = slow_writers()
  (rows, progress) = (every_row(), progress_of(job))
  expect tasks.limit_waits(1s, () => remove_from(26)) fails :interrupted
  expect every_row() == rows and progress_of(job) == progress

  _ = tasks.all(
    () => {
      _ = tasks.sleep(1h)
      expect drop_index(Pairs, "right")
      finish_build(Pairs, job, stage)
    },
    () => { expect remove_from(26) fails :no_such_index },
  )

  expect every_row() == rows
}

test "a switch holds back a range removal, unless it has no rows or fails" {
  id = insert(Pairs, pair(1))
  publish_right_index()
  job = create_left_index(is_unique: true)
  switching = run_until_switch(Pairs, job, begin_on(Pairs, job))
  expect remove_from(1).is_empty()
  expect remove_range(Pairs, "left", Range {}) fails :still_building
  expect try_removing(Pairs, "right", Range {}) is :held(_, 1)

  finish_build(Pairs, job, switching)
  expect remove_from(0) == [id] and sorted_ids_by("left").is_empty()
}

// What may become of the removal's own index meanwhile.

fn remove_up_to(price: Int) -> List<RowId> {
  remove_range(Listings, "price", Range { at_most: price }).map(found => found.id)
}

// Removes the listings up to 200, which has to wait for the job's switch. That goes on only after
// `meanwhile`.
fn remove_during_switch(job: Job, meanwhile: fn()) -> List<RowId> {
  switching = run_until_switch(Listings, job, begin_on(Listings, job))
  (_, removed) = tasks.all(
    () => {
      _ = tasks.sleep(1m)
      expect Listings.size() == 4
      meanwhile()
      finish_build(Listings, job, switching)
    },
    () => remove_up_to(200),
  )

  removed
}

test "a range removal fails if its index is replaced while it waits, and a new one goes on" {
  (ids, _) = open_site()
  job = Listings.replace_index(thousands_plan())
  expect remove_during_switch(job, () => {}) fails IndexReplaced { name: "price" }
  expect ids_by("price") == ids
  expect remove_up_to(0) == ids[..2]
}

test "a range removal fails if its index is replaced while it waits, even by one with the same key" {
  (ids, _) = open_site()
  job = Listings.replace_index(price_plan())
  expect remove_during_switch(job, () => {}) fails IndexReplaced { name: "price" }
  expect ids_by("price") == ids
}

test "a range removal whose index was replaced names the index" {
  _ = open_site()
  job = Listings.replace_index(price_plan())
  message = ("{remove_during_switch(job, () => {})}") catch e { "{e}" }
  expect message == "the index named price was replaced while the removal waited"
}

test "a range removal goes on if the replacement that it waits for is canceled" {
  (ids, _) = open_site()
  job = Listings.replace_index(thousands_plan())
  expect remove_during_switch(job, () => { expect Listings.cancel("price") }) == ids[..2]
  expect ids_by("price") == ids[2..]
}

test "a range removal goes on after another index is replaced" {
  (ids, _) = open_site()
  build(Listings, Listings.create_index(town_plan()))
  job = Listings.replace_index(town_plan())
  expect remove_during_switch(job, () => {}) == ids[..2]
  expect wait(Listings, job) == :published and ids_by("town") == ids[2..]
}

test "a range removal fails if its index is dropped and published again while it waits" {
  (ids, _) = open_site()
  expect remove_during_switch(Listings.create_index(town_plan()), () => {
    expect drop_index(Listings, "price")
    build(Listings, Listings.create_index(price_plan()))
  }) fails IndexReplaced { name: "price" }

  expect ids_by("price") == ids
}

test "a range removal finds no such index if its index is dropped while it waits" {
  (ids, _) = open_site()
  expect remove_during_switch(Listings.create_index(town_plan()), () => {
    expect drop_index(Listings, "price")
  }) fails :no_such_index

  expect ids_by("town") == ids
}
