// Writers that a build holds back, and each way that they're released.

with Pairs = Table<Pair, Int>.new()

// Leaves the build in this phase with no credit for writers, by inserting rows behind it.
fn stall(job: Job, phase: Phase) -> Stage<Pair, Int> {
  for left in 0..6 { insert(Pairs, pair(left)) }
  var stage = begin_on(Pairs, job)
  loop {
    stage = next_stage(Pairs, job, stage)
    progress = progress_of(job)
    for _ in 0..5 { _ = Pairs.try_write(:insert(pair(9))) }
    if progress.phase == phase and Pairs.is_holding_writers(job, 1) { return stage }
  }
}

fn stall_in(phase: Phase) -> (Job, Stage<Pair, Int>) {
  job = Pairs.create_index(plan_on(:left).in_batches_of(2))
  (job, stall(job, phase))
}

test "a held writer that runs out of time changes nothing" {
  _ = stall_in(:catching_up)
  before = every_row()
  expect tasks.limit_waits(1s, () => insert(Pairs, pair(100))) fails :interrupted
  expect every_row() == before
}

// Takes one step while a writer waits. The writer has to finish without any further step.
fn expect_step_to_release_writer(job: Job, stage: Stage<Pair, Int>) {
  before = Pairs.size()
  _ = tasks.all(
    () => {
      _ = tasks.sleep(1m)
      expect Pairs.size() == before
      expect next_stage(Pairs, job, stage) is not :ended
    },
    () => insert(Pairs, pair(100)),
  )

  expect Pairs.size() == before + 1
}

test "a slowed writer waits only for the builder's next batch" {
  (job, stage) = stall_in(each(Phase.scanning, :catching_up))
  expect_step_to_release_writer(job, stage)
}

test "a writer that waits for the switch doesn't wait for the list of duplicates" {
  for _ in 0..2 { insert(Pairs, pair(1)) }
  job = create_left_index(is_unique: true)
  expect_step_to_release_writer(job, run_until_switch(Pairs, job, begin_on(Pairs, job)))
}

test "canceling releases every held writer, and leaves the rows as they were" {
  (job, stage) = stall_in(each(Phase.scanning, :catching_up, :switching))
  before = every_row()
  (_, ids) = simulate(
    only: [],
    () => tasks.all(
      () => {
        _ = tasks.sleep(1h)
        expect every_row() == before
        expect Pairs.cancel("left")
      },
      () => tasks.map_index(3, n => insert(Pairs, pair(100 + n))),
    ),
  )

  _ = next_stage(Pairs, job, stage)
  expect Pairs.find("left", 1) fails :no_such_index
  expect Pairs.size() == before.size + 3 and before.all(((id, row)) => Pairs.get(id) == row)
  for n, id in ids { expect Pairs.get(id) == pair(100 + n) }
}

test "a drop cancels a replacement, and releases every writer that it held" {
  first = create_left_index()
  build(Pairs, first)
  second = replace_left_index()
  stage = stall(second, each(Phase.scanning, :catching_up, :switching))
  before = every_row()
  (_, ending, ids) = simulate(
    only: [],
    () => tasks.all(
      () => {
        _ = tasks.sleep(1h)
        expect every_row() == before
        expect drop_index(Pairs, "left") and Pairs.garbage.is_empty()
      },
      () => wait(Pairs, second),
      () => tasks.map_index(3, n => insert(Pairs, pair(100 + n))),
    ),
  )

  expect Pairs.size() == before.size + 3 and before.all(((id, row)) => Pairs.get(id) == row)
  for n, id in ids { expect Pairs.get(id) == pair(100 + n) }

  expect next_stage(Pairs, second, stage) is :ended
  leave(Pairs, second)
  expect Pairs.find("left", 1) fails :no_such_index
  expect ending == :canceled and wait(Pairs, second) == :canceled
  expect wait(Pairs, first) == :dropped and Pairs.status("left") == :dropped
  expect Pairs.list_indexes().is_empty()
}
