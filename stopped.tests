// Builders that are stopped partway, and the calls that find them so.

import sim

with Pairs = Table<Pair, Int>.new()

// Runs a builder that panics an hour into its switch.
fn crash_in_switch(job: Job) {
  sim.allow_panics(1)
  tasks.isolated(() => {
    _ = run_until_switch(Pairs, job, begin_on(Pairs, job))
    if tasks.sleep(1h) is :woke { panic("the builder crashed") }
  }) catch tasks.StopReport(_) {}
}

test "a builder that's stopped releases the writers and callers that wait for it" {
  job = create_left_index()
  (_, status, _) = tasks.all(
    () => crash_in_switch(job),
    () => wait(Pairs, job),
    () => tasks.each_index(3, n => {
      _ = tasks.sleep(1m)
      expect Pairs.is_holding_writers(job, 1)
      insert(Pairs, pair(n))
    }),
  )

  expect status == :canceled and Pairs.size() == 3
}

test "a stopped builder is noticed even if nobody was waiting" {
  plan = plan_on(:left)
  crash_in_switch(Pairs.create_index(plan))
  match each("write", "status", "create") {
    "write" => expect Pairs.try_write(:insert(pair(1))) is :done(_, _)
    "status" => expect Pairs.status("left") == :canceled
    else => expect Pairs.create_index(plan) succeeds
  }
}

test "a query doesn't say that a stopped builder is still building" {
  crash_in_switch(create_left_index())
  expect Pairs.find("left", 1) fails :no_such_index
}

test "a build that has ended is kept only until its builder leaves or is stopped" {
  id = insert(Pairs, pair(1))
  job = create_left_index()
  if each(false, true) {
    crash_in_switch(job)
  } else {
    _ = next_stage(Pairs, job, begin_on(Pairs, job))
    update(Pairs, id, pair(2))
    expect Pairs.cancel("left") and Pairs.leaving.size == 1
    leave(Pairs, job)
  }

  expect Pairs.status("left") == :canceled and Pairs.leaving.is_empty()
}

fn left_unless_negative(row: Pair) -> Int {
  if row.left < 0 { panic("there's no key for this row") }
  row.left
}

fn fragile_plan(is_unique: Bool = false) -> IndexPlan<Pair, Int> {
  IndexPlan { ..plan_on(:left, is_unique), key_of: left_unless_negative }
}

test "a builder that's stopped while it has borrowed rows loses no write" {
  ids = [1, -1].map(left => insert(Pairs, pair(left)))
  job = Pairs.create_index(fragile_plan())
  sim.allow_panics(1)
  expect tasks.isolated(() => build(Pairs, job)) fails tasks.StopReport(_)
  added = insert(Pairs, pair(3))
  expect Pairs.status("left") == :canceled and Pairs.leaving.is_empty()

  update(Pairs, ids[1], pair(2))
  build(Pairs, create_left_index(is_unique: true))
  expect Pairs.range("left", Range {}).map(found => found.id) == [ids[0], ids[1], added]
}

test "the row that stopped a builder can be mended straight away" {
  ids = [1, -1].map(left => insert(Pairs, pair(left)))
  job = Pairs.create_index(fragile_plan())
  sim.allow_panics(1)
  expect tasks.isolated(() => build(Pairs, job)) fails tasks.StopReport(_)
  expect update(Pairs, ids[1], pair(2)) == pair(-1)
  expect Pairs.status("left") == :canceled
}

// Stops a builder in this phase. Its unit of work ends without leaving, as it would in a panic.
// Rows are inserted meanwhile, so that it may be holding writers.
fn stop_builder_in(phase: Phase, job: Job, inserts_per_step: Int) {
  tasks.isolated(() => {
    var stage = begin_on(Pairs, job)
    loop {
      stage = next_stage(Pairs, job, stage)
      for _ in 0..inserts_per_step { _ = Pairs.try_write(:insert(pair(9))) }
      progress = progress_of(job)
      if progress.phase == phase { break }
      if progress.phase == :sorting {
        for _ in 0..3 { insert(Pairs, pair(9)) }
      }
    }
  })
}

type Call =
  | insert
  | update
  | remove
  | remove_range
  | find
  | range
  | status
  | wait
  | create_index
  | list_indexes

// The writes have rows that have no key, so they'd panic if the build were told of them.
test "whichever call comes first finds a stopped builder's build canceled, in any phase" {
  ids = [1, 1, 2, 3, 4].map(left => insert(Pairs, pair(left)))
  plan = fragile_plan(is_unique: true).in_batches_of(2)
  job = Pairs.create_index(plan)
  stop_builder_in(each(Phase.all[1..]), job, inserts_per_step: each(0, 3))
  match each(Call.all) {
    :insert => expect Pairs.try_write(:insert(pair(-1))) is :done(_, _)
    :update => expect Pairs.try_write(:update(ids[0], pair(-1))) is :done(_, _)
    :remove => expect Pairs.try_write(:remove(ids[0])) is :done(_, _)
    :remove_range => expect remove_range(Pairs, "left", Range {}) fails :no_such_index
    :find => expect Pairs.find("left", 1) fails :no_such_index
    :range => expect Pairs.range("left", Range {}) fails :no_such_index
    :status => expect Pairs.status("left") == :canceled
    :wait => expect wait(Pairs, job) == :canceled
    :create_index => expect Pairs.create_index(plan) succeeds
    :list_indexes => expect Pairs.list_indexes().is_empty()
  }
}

test "a stopped builder neither holds a range removal back nor is told of it" {
  for left in [1, 1, 2, 3, 4] { insert(Pairs, pair(left)) }
  publish_right_index()
  plan = fragile_plan(is_unique: true).in_batches_of(2)
  stop_builder_in(each(Phase.all[1..]), Pairs.create_index(plan), inserts_per_step: each(0, 3))
  expect try_removing(Pairs, "right", Range {}) is :done(_)
  expect Pairs.size() == 0 and Pairs.builds.is_empty()
}
