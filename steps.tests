// What a builder's steps report, and what its switch decides.

import sim

with Pairs = Table<Pair, Int>.new()

test "progress follows the builder through its phases" {
  ids = [1, 2, 3].map(left => insert(Pairs, pair(left)))
  job = Pairs.create_index(plan_on(:left).in_batches_of(2))
  var expected = Progress {
    phase: :queued,
    slots_scanned: 0,
    slots_to_scan: 3,
    changes_taken: 0,
    changes_waiting: 0,
    is_slowing_writers: false,
  }

  expect Pairs.status("left") == :building(expected)

  var stage = next_stage(Pairs, job, begin_on(Pairs, job))
  insert(Pairs, pair(4))
  expected = Progress { ..expected, phase: :scanning, slots_scanned: 2, slots_to_scan: 4 }
  expect Pairs.status("left") == :building(expected)

  stage = next_stage(Pairs, job, stage)
  for id in ids { update(Pairs, id, pair(9)) }
  expected = Progress { ..expected, phase: :sorting, slots_scanned: 4, changes_waiting: 3 }
  expect Pairs.status("left") == :building(expected)

  stage = next_stage(Pairs, job, stage)
  expected = Progress { ..expected, phase: :catching_up, changes_taken: 2, changes_waiting: 1 }
  expect Pairs.status("left") == :building(expected)

  stage = next_stage(Pairs, job, stage)
  expected = Progress { ..expected, phase: :switching, changes_taken: 3, changes_waiting: 0 }
  expect Pairs.status("left") == :building(Progress { ..expected, is_slowing_writers: true })

  _ = next_stage(Pairs, job, stage)
  expect Pairs.status("left") == :published
}

test "duplicates that are gone by the switch don't fail a unique build" {
  ids = [1, 1, 2].map(left => insert(Pairs, pair(left)))
  job = create_left_index(is_unique: true)
  scanned = next_stage(Pairs, job, begin_on(Pairs, job))
  update(Pairs, ids[0], pair(2))
  remove(Pairs, ids[2])

  _ = next_stage(Pairs, job, run_until_switch(Pairs, job, scanned))
  expect Pairs.range("left", Range {}).map(found => found.id) == [ids[1], ids[0]]
}

test "a duplicate that's made after the scan fails a unique build, and writers go on at once" {
  first = insert(Pairs, pair(1))
  job = create_left_index(is_unique: true)
  scanned = next_stage(Pairs, job, begin_on(Pairs, job))
  second = insert(Pairs, pair(1))

  listing = next_stage(Pairs, job, run_until_switch(Pairs, job, scanned))
  expect Pairs.try_write(:insert(pair(1))) is :done(_, _)
  update(Pairs, first, pair(2))
  remove(Pairs, second)
  _ = next_stage(Pairs, job, listing)
  expect Pairs.status("left") is some(:duplicates(found))
    and found.value == [Duplicate { key: 1, rows: [first, second] }]
}

test "a duplicate that waits for the switch is refused after it" {
  first = insert(Pairs, pair(1))
  job = create_left_index(is_unique: true)
  switching = run_until_switch(Pairs, job, begin_on(Pairs, job))
  _ = tasks.all(
    () => {
      _ = tasks.sleep(1s)
      _ = next_stage(Pairs, job, switching)
    },
    () => {
      expect insert(Pairs, pair(1)) fails :duplicate(Conflict { index: "left", row: first })
    },
  )

  expect Pairs.status("left") == :published and Pairs.size() == 1
}

// It's a table of the task's own, since a panic under a port's lock would end the program.
fn publish_nothing_for_a_row() {
  var table = Table<Pair, Int>.new()
  _ = table.try_write(:insert(pair(1)))
  job = table.create_index(plan_on(:left))
  packer = Packer<Int>.of_type() else return
  table.publish(job, Draft.of_scan(:packed(packer, Sorter.new([])), false).into_entries())
}

test "a packed index that lacks an entry is never published" {
  sim.allow_panics(1)
  expect tasks.isolated(publish_nothing_for_a_row) fails tasks.StopReport(_)
}
