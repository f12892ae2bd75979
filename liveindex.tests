// Tests that take a builder's steps one at a time.

import sim
import ./tests/listings {
  Listing, Listings, ids_by, open_site, price_plan, thousands_plan, town_plan,
}

pub data Pair { left: Int, right: Int }
pub type Field = left | right | sum | left_again

pub fn key_in(row: Pair, field: Field) -> Int {
  match field {
    :left | :left_again => row.left
    :right => row.right
    :sum => row.left + row.right
  }
}

pub locked port Pairs = Table<Pair, Int>

with Pairs = Table<Pair, Int>.new(), Listings = Table<Listing, Int>.new()

fn pair(left: Int) -> Pair { Pair { left, right: 0 } }

// The index has its field's name.
fn plan_on(field: Field, is_unique: Bool = false) -> IndexPlan<Pair, Int> {
  IndexPlan { name: field.name, key_of: key_in(_, field), is_unique }
}

fn IndexPlan.in_batches_of(take self, batch_size: BatchSize) -> IndexPlan<Row, K> {
  IndexPlan { ..self, batch_size }
}

fn create_left_index(is_unique: Bool = false) -> Job {
  Pairs.create_index(plan_on(:left, is_unique))
}

fn progress_of(job: Job) -> Progress {
  some(:building(progress)) = Pairs.status(job.name) else panic("the build is under way")
  progress
}

pub fn begin_on<Row: Owned + Copy, K: Key + Ordered + Copy + Owned>(
  table: port Table<Row, K>,
  job: Job,
) -> Stage<Row, K> {
  :scanning(begin_scan(table, job) else panic("the job is waiting for a builder"))
}

// Takes steps until the builder has fetched its last batch, and writers are held for the switch.
fn run_until_switch<Row: Owned + Copy>(
  table: port Table<Row, Int>,
  job: Job,
  take from: Stage<Row, Int>,
) -> Stage<Row, Int> {
  var stage = from
  while stage is not :switching(_) { stage = next_stage(table, job, stage) }
  stage
}

fn finish_build<Row: Owned + Copy>(
  table: port Table<Row, Int>,
  job: Job,
  take from: Stage<Row, Int>,
) {
  var stage = from
  while stage is not :ended { stage = next_stage(table, job, stage) }
  leave(table, job)
}

pub fn leave<Row: Owned + Copy, K: Key + Ordered + Copy + Owned>(
  table: port Table<Row, K>,
  job: Job,
) {
  while table.leave(job) is none {}
}

// A range removal's first try.
pub fn try_removing<K: Key + Ordered + Copy + Owned>(
  table: port Table<Pair, K>,
  index: Str,
  range: Range<K>,
) -> Removal<Pair, K> fails QueryError {
  var meant: IndexId? = none
  table.try_remove_range(index, edit meant, range) catch IndexReplaced(_) {
    panic("a first try goes by the index that it finds")
  }
}

test "duplicates that are gone by the switch don't fail a unique build" {
  ids = [1, 1, 2].map(left => insert(Pairs, pair(left)))
  job = create_left_index(is_unique: true)
  scanned = next_stage(Pairs, job, begin_on(Pairs, job))
  update(Pairs, ids[0], pair(2))
  remove(Pairs, ids[2])

  _ = next_stage(Pairs, job, run_until_switch(Pairs, job, scanned))
  expect Pairs.range("left", Range {}).map(found => found.id) == [ids[1], ids[0]]
}

test "a duplicate that's made after the scan fails a unique build, and writers go on at once" {
  first = insert(Pairs, pair(1))
  job = create_left_index(is_unique: true)
  scanned = next_stage(Pairs, job, begin_on(Pairs, job))
  second = insert(Pairs, pair(1))

  listing = next_stage(Pairs, job, run_until_switch(Pairs, job, scanned))
  expect Pairs.try_write(:insert(pair(1))) is :done(_, _)
  update(Pairs, first, pair(2))
  remove(Pairs, second)
  _ = next_stage(Pairs, job, listing)
  expect Pairs.status("left") is some(:duplicates(found))
    and found.value == [Duplicate { key: 1, rows: [first, second] }]
}

test "a duplicate that waits for the switch is refused after it" {
  first = insert(Pairs, pair(1))
  job = create_left_index(is_unique: true)
  switching = run_until_switch(Pairs, job, begin_on(Pairs, job))
  _ = tasks.all(
    () => {
      _ = tasks.sleep(1s)
      _ = next_stage(Pairs, job, switching)
    },
    () => {
      expect insert(Pairs, pair(1)) fails :duplicate(Conflict { index: "left", row: first })
    },
  )

  expect Pairs.status("left") == :published and Pairs.size() == 1
}

test "progress follows the builder through its phases" {
  ids = [1, 2, 3].map(left => insert(Pairs, pair(left)))
  job = Pairs.create_index(plan_on(:left).in_batches_of(2))
  var expected = Progress {
    phase: :queued,
    slots_scanned: 0,
    slots_to_scan: 3,
    changes_taken: 0,
    changes_waiting: 0,
    is_slowing_writers: false,
  }

  expect Pairs.status("left") == :building(expected)

  var stage = next_stage(Pairs, job, begin_on(Pairs, job))
  insert(Pairs, pair(4))
  expected = Progress { ..expected, phase: :scanning, slots_scanned: 2, slots_to_scan: 4 }
  expect Pairs.status("left") == :building(expected)

  stage = next_stage(Pairs, job, stage)
  for id in ids { update(Pairs, id, pair(9)) }
  expected = Progress { ..expected, phase: :sorting, slots_scanned: 4, changes_waiting: 3 }
  expect Pairs.status("left") == :building(expected)

  stage = next_stage(Pairs, job, stage)
  expected = Progress { ..expected, phase: :catching_up, changes_taken: 2, changes_waiting: 1 }
  expect Pairs.status("left") == :building(expected)

  stage = next_stage(Pairs, job, stage)
  expected = Progress { ..expected, phase: :switching, changes_taken: 3, changes_waiting: 0 }
  expect Pairs.status("left") == :building(Progress { ..expected, is_slowing_writers: true })

  _ = next_stage(Pairs, job, stage)
  expect Pairs.status("left") == :published
}

// Leaves the build in this phase with no credit for writers, by inserting rows behind it.
fn stall_in(phase: Phase) -> (Job, Stage<Pair, Int>) {
  job = Pairs.create_index(plan_on(:left).in_batches_of(2))
  (job, stall(job, phase))
}

fn stall(job: Job, phase: Phase) -> Stage<Pair, Int> {
  for left in 0..6 { insert(Pairs, pair(left)) }
  var stage = begin_on(Pairs, job)
  loop {
    stage = next_stage(Pairs, job, stage)
    progress = progress_of(job)
    for _ in 0..5 { _ = Pairs.try_write(:insert(pair(9))) }
    if progress.phase == phase and Pairs.is_holding_writers(job, 1) { return stage }
  }
}

test "canceling releases every held writer, and leaves the rows as they were" {
  (job, stage) = stall_in(each(Phase.scanning, :catching_up, :switching))
  before = every_row()
  (_, ids) = simulate(
    only: [],
    () => tasks.all(
      () => {
        _ = tasks.sleep(1h)
        expect every_row() == before
        expect Pairs.cancel("left")
      },
      () => tasks.map_index(3, n => insert(Pairs, pair(100 + n))),
    ),
  )

  _ = next_stage(Pairs, job, stage)
  expect Pairs.find("left", 1) fails :no_such_index
  expect Pairs.size() == before.size + 3 and before.all(((id, row)) => Pairs.get(id) == row)
  for n, id in ids { expect Pairs.get(id) == pair(100 + n) }
}

// Takes one step while a writer waits. The writer has to finish without any further step.
fn expect_step_to_release_writer(job: Job, stage: Stage<Pair, Int>) {
  before = Pairs.size()
  _ = tasks.all(
    () => {
      _ = tasks.sleep(1m)
      expect Pairs.size() == before
      expect next_stage(Pairs, job, stage) is not :ended
    },
    () => insert(Pairs, pair(100)),
  )

  expect Pairs.size() == before + 1
}

test "a slowed writer waits only for the builder's next batch" {
  (job, stage) = stall_in(each(Phase.scanning, :catching_up))
  expect_step_to_release_writer(job, stage)
}

test "a writer that waits for the switch doesn't wait for the list of duplicates" {
  for _ in 0..2 { insert(Pairs, pair(1)) }
  job = create_left_index(is_unique: true)
  expect_step_to_release_writer(job, run_until_switch(Pairs, job, begin_on(Pairs, job)))
}

test "a held writer that runs out of time changes nothing" {
  _ = stall_in(:catching_up)
  before = every_row()
  expect tasks.limit_waits(1s, () => insert(Pairs, pair(100))) fails :interrupted
  expect every_row() == before
}

// These tests only insert, so every id is of the first generation.
fn every_row() -> List<(RowId, Pair)> {
  List.filled_by(Pairs.size(), slot => {
    id = RowId { slot: u32(slot), generation: 0 }
    (id, Pairs.get(id) else panic("no row was removed"))
  })
}

// Runs a builder that panics an hour into its switch.
fn crash_in_switch(job: Job) {
  sim.allow_panics(1)
  tasks.isolated(() => {
    _ = run_until_switch(Pairs, job, begin_on(Pairs, job))
    if tasks.sleep(1h) is :woke { panic("the builder crashed") }
  }) catch tasks.StopReport(_) {}
}

test "a builder that's stopped releases the writers and callers that wait for it" {
  job = create_left_index()
  (_, status, _) = tasks.all(
    () => crash_in_switch(job),
    () => wait(Pairs, job),
    () => tasks.each_index(3, n => {
      _ = tasks.sleep(1m)
      expect Pairs.is_holding_writers(job, 1)
      insert(Pairs, pair(n))
    }),
  )

  expect status == :canceled and Pairs.size() == 3
}

test "a stopped builder is noticed even if nobody was waiting" {
  plan = plan_on(:left)
  crash_in_switch(Pairs.create_index(plan))
  match each("write", "status", "create") {
    "write" => expect Pairs.try_write(:insert(pair(1))) is :done(_, _)
    "status" => expect Pairs.status("left") == :canceled
    else => expect Pairs.create_index(plan) succeeds
  }
}

test "a build that has ended is kept only until its builder leaves or is stopped" {
  id = insert(Pairs, pair(1))
  job = create_left_index()
  if each(false, true) {
    crash_in_switch(job)
  } else {
    _ = next_stage(Pairs, job, begin_on(Pairs, job))
    update(Pairs, id, pair(2))
    expect Pairs.cancel("left") and Pairs.leaving.size == 1
    leave(Pairs, job)
  }

  expect Pairs.status("left") == :canceled and Pairs.leaving.is_empty()
}

fn left_unless_negative(row: Pair) -> Int {
  if row.left < 0 { panic("there's no key for this row") }
  row.left
}

fn fragile_plan(is_unique: Bool = false) -> IndexPlan<Pair, Int> {
  IndexPlan { ..plan_on(:left, is_unique), key_of: left_unless_negative }
}

test "a builder that's stopped while it has borrowed rows loses no write" {
  ids = [1, -1].map(left => insert(Pairs, pair(left)))
  job = Pairs.create_index(fragile_plan())
  sim.allow_panics(1)
  expect tasks.isolated(() => build(Pairs, job)) fails tasks.StopReport(_)
  added = insert(Pairs, pair(3))
  expect Pairs.status("left") == :canceled and Pairs.leaving.is_empty()

  update(Pairs, ids[1], pair(2))
  build(Pairs, create_left_index(is_unique: true))
  expect Pairs.range("left", Range {}).map(found => found.id) == [ids[0], ids[1], added]
}

test "the row that stopped a builder can be mended straight away" {
  ids = [1, -1].map(left => insert(Pairs, pair(left)))
  job = Pairs.create_index(fragile_plan())
  sim.allow_panics(1)
  expect tasks.isolated(() => build(Pairs, job)) fails tasks.StopReport(_)
  expect update(Pairs, ids[1], pair(2)) == pair(-1)
  expect Pairs.status("left") == :canceled
}

test "a query doesn't say that a stopped builder is still building" {
  crash_in_switch(create_left_index())
  expect Pairs.find("left", 1) fails :no_such_index
}

// Stops a builder in this phase. Its unit of work ends without leaving, as it would in a panic.
// Rows are inserted meanwhile, so that it may be holding writers.
fn stop_builder_in(phase: Phase, job: Job, inserts_per_step: Int) {
  tasks.isolated(() => {
    var stage = begin_on(Pairs, job)
    loop {
      stage = next_stage(Pairs, job, stage)
      for _ in 0..inserts_per_step { _ = Pairs.try_write(:insert(pair(9))) }
      progress = progress_of(job)
      if progress.phase == phase { break }
      if progress.phase == :sorting {
        for _ in 0..3 { insert(Pairs, pair(9)) }
      }
    }
  })
}

type Call =
  | insert
  | update
  | remove
  | remove_range
  | find
  | range
  | status
  | wait
  | create_index
  | list_indexes

// The writes have rows that have no key, so they'd panic if the build were told of them.
test "whichever call comes first finds a stopped builder's build canceled, in any phase" {
  ids = [1, 1, 2, 3, 4].map(left => insert(Pairs, pair(left)))
  plan = fragile_plan(is_unique: true).in_batches_of(2)
  job = Pairs.create_index(plan)
  stop_builder_in(each(Phase.all[1..]), job, inserts_per_step: each(0, 3))
  match each(Call.all) {
    :insert => expect Pairs.try_write(:insert(pair(-1))) is :done(_, _)
    :update => expect Pairs.try_write(:update(ids[0], pair(-1))) is :done(_, _)
    :remove => expect Pairs.try_write(:remove(ids[0])) is :done(_, _)
    :remove_range => expect remove_range(Pairs, "left", Range {}) fails :no_such_index
    :find => expect Pairs.find("left", 1) fails :no_such_index
    :range => expect Pairs.range("left", Range {}) fails :no_such_index
    :status => expect Pairs.status("left") == :canceled
    :wait => expect wait(Pairs, job) == :canceled
    :create_index => expect Pairs.create_index(plan) succeeds
    :list_indexes => expect Pairs.list_indexes().is_empty()
  }
}

// It's a table of the task's own, since a panic under a port's lock would end the program.
fn publish_nothing_for_a_row() {
  var table = Table<Pair, Int>.new()
  _ = table.try_write(:insert(pair(1)))
  job = table.create_index(plan_on(:left))
  packer = Packer<Int>.of_type() else return
  table.publish(job, Draft.of_scan(:packed(packer, Sorter.new([])), false).into_entries())
}

test "a packed index that lacks an entry is never published" {
  sim.allow_panics(1)
  expect tasks.isolated(publish_nothing_for_a_row) fails tasks.StopReport(_)
}

test "what a builder brings too late for a cancel isn't freed under the lock" {
  is_unique = each(false, true)
  for _ in 0..2 { insert(Pairs, pair(1)) }
  job = create_left_index(is_unique)
  var stage = run_until_switch(Pairs, job, begin_on(Pairs, job))
  if is_unique { stage = next_stage(Pairs, job, stage) }
  expect Pairs.cancel("left")

  _ = next_stage(Pairs, job, stage)
  expect Pairs.status("left") == :canceled
  expect if is_unique { Pairs.garbage is [:duplicates(_)] } else { Pairs.garbage is [:entries(_)] }
}

test "a name's old duplicates are freed by its next builder, even if that comes too late" {
  for _ in 0..2 { insert(Pairs, pair(1)) }
  build(Pairs, create_left_index(is_unique: true))
  job = create_left_index()
  expect Pairs.garbage is [:duplicates(_)]

  if each(false, true) { expect Pairs.cancel("left") }
  build(Pairs, job)
  expect Pairs.garbage.is_empty()
}

test "refused plans don't pile up without end, and the next build frees them" {
  job = create_left_index()
  for _ in 0..100 { expect create_left_index() fails NameInUse { .. } }
  expect Pairs.garbage.size == 32

  build(Pairs, job)
  expect Pairs.garbage.is_empty()
}

fn replace_left_index() -> Job {
  Pairs.replace_index(IndexPlan { ..plan_on(:sum), name: "left" }.in_batches_of(2))
}

test "an index that's swapped out is freed by the builder, and not under the lock" {
  build(Pairs, create_left_index())
  build(Pairs, replace_left_index())
  expect Pairs.garbage.is_empty()

  job = replace_left_index()
  _ = next_stage(Pairs, job, run_until_switch(Pairs, job, begin_on(Pairs, job)))
  expect Pairs.garbage is [:index(_)]
}

test "a drop cancels a replacement, and releases every writer that it held" {
  first = create_left_index()
  build(Pairs, first)
  second = replace_left_index()
  stage = stall(second, each(Phase.scanning, :catching_up, :switching))
  before = every_row()
  (_, ending, ids) = simulate(
    only: [],
    () => tasks.all(
      () => {
        _ = tasks.sleep(1h)
        expect every_row() == before
        expect drop_index(Pairs, "left") and Pairs.garbage.is_empty()
      },
      () => wait(Pairs, second),
      () => tasks.map_index(3, n => insert(Pairs, pair(100 + n))),
    ),
  )

  expect Pairs.size() == before.size + 3 and before.all(((id, row)) => Pairs.get(id) == row)
  for n, id in ids { expect Pairs.get(id) == pair(100 + n) }

  expect next_stage(Pairs, second, stage) is :ended
  leave(Pairs, second)
  expect Pairs.find("left", 1) fails :no_such_index
  expect ending == :canceled and wait(Pairs, second) == :canceled
  expect wait(Pairs, first) == :dropped and Pairs.status("left") == :dropped
  expect Pairs.list_indexes().is_empty()
}

fn publish_right_index() { build(Pairs, Pairs.create_index(plan_on(:right))) }

// Row n has n in both fields, and "right" is published. A build of "left" has the first 20 rows
// waiting in its log, and has just begun to slow writers. Each batch lets them add one more.
fn slow_writers() -> (List<RowId>, Job, Stage<Pair, Int>) {
  ids = List.filled_by(30, n => insert(Pairs, Pair { left: n, right: n }))
  publish_right_index()
  job = Pairs.create_index(plan_on(:left).in_batches_of(2))
  var stage = begin_on(Pairs, job)
  while stage is :scanning(_) { stage = next_stage(Pairs, job, stage) }
  for n in 0..20 { update(Pairs, ids[n], Pair { left: -1, right: n }) }
  for _ in 0..2 {
    stage = next_stage(Pairs, job, stage)
    if progress_of(job).is_slowing_writers { break }
    for n in 0..2 { update(Pairs, ids[n], Pair { left: -2, right: n }) }
  }

  expect progress_of(job).is_slowing_writers and progress_of(job).changes_waiting == 18
  (ids, job, stage)
}

fn remove_from(right: Int) -> List<RowId> {
  remove_range(Pairs, "right", Range { at_least: right }).map(found => found.id)
}

fn sorted_ids_by(index: Str) -> List<RowId> {
  Pairs.range(index, Range {}).map(found => found.id).sorted()
}

test "a slowed range removal waits whole, for just the batches that earn its rows" {
  (ids, job, slowed) = slow_writers()
  (stage, removed) = tasks.all(
    () => {
      var next = slowed
      for _ in 0..3 {
        _ = tasks.sleep(1m)
        expect Pairs.size() == 30
        next = next_stage(Pairs, job, next)
      }

      next
    },
    () => remove_from(26),
  )

  expect removed == ids[26..] and Pairs.is_holding_writers(job, 1)
  finish_build(Pairs, job, stage)
  expect sorted_ids_by("left") == ids[..26]
}

test "a range removal doesn't wait for rows that are in the log already" {
  (ids, job, stage) = slow_writers()
  expect remove_range(Pairs, "right", Range { at_least: 10, at_most: 20 }).size == 11
  finish_build(Pairs, job, stage)
  expect sorted_ids_by("left") == ids[..10] + ids[21..]
}

test "a range removal that's too large to earn goes on when the build ends, however it does" {
  (ids, job, stage) = slow_writers()
  is_canceled = each(false, true)
  (_, removed) = tasks.all(
    () => {
      _ = tasks.sleep(1h)
      expect Pairs.size() == 30
      if is_canceled { expect Pairs.cancel("left") }
      finish_build(Pairs, job, stage)
    },
    () => remove_from(0),
  )

  expect removed == ids and Pairs.size() == 0
  expect if is_canceled { wait(Pairs, job) == :canceled } else { sorted_ids_by("left").is_empty() }
}

test "a range removal that has waited keeps a row that was renewed, and takes one that came" {
  (ids, job, stage) = slow_writers()
  (_, removed) = tasks.all(
    () => {
      _ = tasks.sleep(1h)
      update(Pairs, ids[27], Pair { left: 27, right: 0 })
      update(Pairs, ids[25], Pair { left: 25, right: 99 })
      finish_build(Pairs, job, stage)
    },
    () => remove_from(26),
  )

  expect removed == [ids[26], ids[28], ids[29], ids[25]]
  expect sorted_ids_by("left") == ids[..25] + [ids[27]]
}

test "a held range removal removes nothing if it runs out of time, or its index is dropped" {
  (_, job, stage) = slow_writers()
  (rows, progress) = (every_row(), progress_of(job))
  expect tasks.limit_waits(1s, () => remove_from(26)) fails :interrupted
  expect every_row() == rows and progress_of(job) == progress

  _ = tasks.all(
    () => {
      _ = tasks.sleep(1h)
      expect drop_index(Pairs, "right")
      finish_build(Pairs, job, stage)
    },
    () => { expect remove_from(26) fails :no_such_index },
  )

  expect every_row() == rows
}

test "a switch holds back a range removal, unless it has no rows or fails" {
  id = insert(Pairs, pair(1))
  publish_right_index()
  job = create_left_index(is_unique: true)
  switching = run_until_switch(Pairs, job, begin_on(Pairs, job))
  expect remove_from(1).is_empty()
  expect remove_range(Pairs, "left", Range {}) fails :still_building
  expect try_removing(Pairs, "right", Range {}) is :held(_, 1)

  finish_build(Pairs, job, switching)
  expect remove_from(0) == [id] and sorted_ids_by("left").is_empty()
}

fn remove_up_to(price: Int) -> List<RowId> {
  remove_range(Listings, "price", Range { at_most: price }).map(found => found.id)
}

// Removes the listings up to 200, which has to wait for the job's switch. That goes on only after
// `meanwhile`.
fn remove_during_switch(job: Job, meanwhile: fn()) -> List<RowId> {
  switching = run_until_switch(Listings, job, begin_on(Listings, job))
  (_, removed) = tasks.all(
    () => {
      _ = tasks.sleep(1m)
      expect Listings.size() == 4
      meanwhile()
      finish_build(Listings, job, switching)
    },
    () => remove_up_to(200),
  )

  removed
}

test "a range removal fails if its index is replaced while it waits, and a new one goes on" {
  (ids, _) = open_site()
  job = Listings.replace_index(thousands_plan())
  expect remove_during_switch(job, () => {}) fails IndexReplaced { name: "price" }
  expect ids_by("price") == ids
  expect remove_up_to(0) == ids[..2]
}

test "a range removal fails if its index is replaced while it waits, even by one with the same key" {
  (ids, _) = open_site()
  job = Listings.replace_index(price_plan())
  expect remove_during_switch(job, () => {}) fails IndexReplaced { name: "price" }
  expect ids_by("price") == ids
}

test "a range removal whose index was replaced names the index" {
  _ = open_site()
  job = Listings.replace_index(price_plan())
  message = ("{remove_during_switch(job, () => {})}") catch e { "{e}" }
  expect message == "the index named price was replaced while the removal waited"
}

test "a range removal goes on if the replacement that it waits for is canceled" {
  (ids, _) = open_site()
  job = Listings.replace_index(thousands_plan())
  expect remove_during_switch(job, () => { expect Listings.cancel("price") }) == ids[..2]
  expect ids_by("price") == ids[2..]
}

test "a range removal goes on after another index is replaced" {
  (ids, _) = open_site()
  build(Listings, Listings.create_index(town_plan()))
  job = Listings.replace_index(town_plan())
  expect remove_during_switch(job, () => {}) == ids[..2]
  expect wait(Listings, job) == :published and ids_by("town") == ids[2..]
}

test "a range removal fails if its index is dropped and published again while it waits" {
  (ids, _) = open_site()
  expect remove_during_switch(Listings.create_index(town_plan()), () => {
    expect drop_index(Listings, "price")
    build(Listings, Listings.create_index(price_plan()))
  }) fails IndexReplaced { name: "price" }

  expect ids_by("price") == ids
}

test "a range removal finds no such index if its index is dropped while it waits" {
  (ids, _) = open_site()
  expect remove_during_switch(Listings.create_index(town_plan()), () => {
    expect drop_index(Listings, "price")
  }) fails :no_such_index

  expect ids_by("town") == ids
}

test "a stopped builder neither holds a range removal back nor is told of it" {
  for left in [1, 1, 2, 3, 4] { insert(Pairs, pair(left)) }
  publish_right_index()
  plan = fragile_plan(is_unique: true).in_batches_of(2)
  stop_builder_in(each(Phase.all[1..]), Pairs.create_index(plan), inserts_per_step: each(0, 3))
  expect try_removing(Pairs, "right", Range {}) is :done(_)
  expect Pairs.size() == 0 and Pairs.builds.is_empty()
}
