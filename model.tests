// What a table should do, worked out from a Map of its rows. Each step is taken on a real table
// too, and the two are compared. interleaving.tests picks the steps.

import random
import tasks
import ./liveindex {
  BatchSize, Duplicate, Field, IndexInfo, IndexPlan, Job, JobOfAnotherTable, Match, NameInUse, Pair,
  QueryError, Range, RowId, Stage, Status, Table, Write, begin_on, build, drop_index, leave,
  next_stage, try_removing, wait,
}

// A job, and the field that its index is keyed on.
pub data Keyed { job: Job, field: Field }

// A job that no builder has taken.
pub data Queued { keyed: Keyed, has_request_ended: Bool }

// What the test knows of one name. Each is a field's name, and its first build is on that field.
pub data State<K: Key + Ordered + Copy + Owned> {
  serving: Keyed? = none,
  queued: Queued? = none,
  building: (Keyed, Stage<Pair, K>)? = none,
  duplicates_at_switch: List<Duplicate<K>> = [],

  // The name's status whenever it has no build.
  status: Status<K>? = none,
}

pub fn State.has_build(self) -> Bool { @queued is not none or @building is not none }

// Whether the name's build, if it has one, keeps out a new one.
pub fn State.is_held(self) -> Bool {
  @building is not none or (@queued is some(queued) and not queued.has_request_ended)
}

// `keys` has the function that gives each field's key.
pub data Model<K: Key + Ordered + Copy + Owned> {
  keys: List<fn(Pair) -> K>,
  rows: Map<RowId, Pair> = Map(),
  states: List<State<K>>,
  canceled: List<(Job, Stage<Pair, K>)> = [],

  // What a wait has to give for each job that has ended.
  endings: List<(Job, Status<K>)> = [],

  // Another table, and its latest job of each name. It queues one whenever the tested table does.
  other: Table<Pair, K> = Table.new(),
  other_jobs: Map<Field, Job> = Map(),
}

pub fn Model.new(take keys: List<fn(Pair) -> K>) -> Model<K> {
  var model = Model { states: keys.map(_ => State<K> {}), keys }
  model.queue_on_other(:left)
  model
}

fn Model.queue_on_other(edit self, name: Field) {
  _ = @other.cancel(name.name)
  @other_jobs[name] = @other.create_index(IndexPlan { name: name.name, key_of: @keys[Int(name)] })
}

fn Model.key(self, row: Pair, field: Field) -> K {
  key_of = @keys[Int(field)]
  key_of(row)
}

// The slow version of an index: every row, sorted.
fn Model.index_on(self, field: Field) -> List<Match<Pair, K>> {
  @rows
    .map((id, row) => Match { key: @key(row, field), id, row })
    .sorted_by(found => (found.key, found.id))
}

fn Model.duplicates_on(self, field: Field) -> List<Duplicate<K>> {
  var duplicates = List<Duplicate<K>>()
  for key, group in @index_on(field).group_by(found => found.key) {
    if group.size > 1 {
      duplicates.push(Duplicate { key, rows: group.map(found => found.id) })
    }
  }

  duplicates
}

// Whether the write would give two rows one key in a published unique index.
fn Model.forbids(self, write: Write<Pair>) -> Bool {
  (own_id, row): (RowId?, Pair) = match write {
    :insert(added) => (none, added)
    :update(id, changed) => (id, changed)
    :remove(_) => return false
  }

  @states.any(
    state => state.serving is some(Keyed { job, field })
      and job.is_unique
      and @rows.any((id, other) => own_id != id and @key(other, field) == @key(row, field))
  )
}

pub fn Model.check(self, table: port Table<Pair, K>) {
  for _, job in @other_jobs {
    build(table, job)
    expect wait(table, job) fails JobOfAnotherTable { name: job.name }
  }

  expect table.size() == @rows.size
  for id, row in @rows { expect table.get(id) == row }
  for (job, ending) in @endings { expect wait(table, job) == ending }

  var list = List<IndexInfo>()
  for name in Field.all.sorted_by(field => field.name) {
    state = @states[Int(name)]
    if state.serving is some(serving) {
      expect table.range(name.name, Range {}) == @index_on(serving.field)
    } else if state.has_build() {
      expect table.range(name.name, Range {}) fails :still_building
    } else {
      expect table.range(name.name, Range {}) fails :no_such_index
    }

    status = table.status(name.name)
    expect if state.has_build() {
      status is :building(progress) and (progress.phase == :queued) == (state.queued is not none)
    } else {
      status == state.status
    }

    if state.serving is not none or state.has_build() {
      list.push(IndexInfo {
        name: name.name,
        is_serving: state.serving is not none,
        is_unique: state.serving is some(serving) and serving.job.is_unique,
        progress: if status is :building(progress) { progress } else { none },
      })
    }
  }

  expect table.list_indexes() == list
}

pub fn Model.random_write(self, edit rng: random.Rng, key_count: Int) -> Write<Pair> {
  row = Pair { left: rng.below(key_count), right: rng.below(key_count) }
  if @rows.is_empty() { return :insert(row) }
  id = @rows.key_at(rng.below(@rows.size))
  match rng.below(5) {
    0 | 1 => :insert(row)
    2 => :remove(id)
    else => :update(id, row)
  }
}

pub fn Model.write(edit self, table: port Table<Pair, K>, write: Write<Pair>) {
  if @forbids(write) {
    expect table.try_write(write) fails :duplicate(_)
    return
  }

  :done(id, previous) = table.try_write(write) else return
  expect previous == @rows.get(id)
  match write {
    :insert(row) | :update(_, row) => @rows[id] = row
    :remove(_) => _ = @rows.swap_remove(id)
  }
}

// Each part is there half of the time, and `after` may have the id of a row that's gone.
pub fn Model.random_range(self, edit rng: random.Rng, field: Field, key_count: Int) -> Range<K> {
  rows = List.filled_by(3, _ => Pair { left: rng.below(key_count), right: rng.below(key_count) })
  keys = rows.map(row => @key(row, field))
  var range = Range<K> {}
  if rng.chance(0.5) { range.at_least = keys[0] }
  if rng.chance(0.5) { range.at_most = keys[1] }
  if rng.chance(0.5) { range.limit = rng.below(@rows.size / 3 + 2) }
  if rng.chance(0.5) {
    id = RowId { slot: u32(rng.below(@rows.size + 2)), generation: u32(rng.below(2)) }
    range.after = (@rows.get(id).map(row => @key(row, field)) else keys[2], id)
  }

  range
}

pub fn Model.rows_in(self, field: Field, range: Range<K>) -> List<Match<Pair, K>> {
  var wanted = @index_on(field)
  if range.at_least is some(low) { wanted.retain(found => found.key >= low) }
  if range.at_most is some(high) { wanted.retain(found => found.key <= high) }
  if range.after is some(last) { wanted.retain(found => (found.key, found.id) > last) }
  if range.limit is some(limit) { wanted.truncate(limit) }
  wanted
}

pub fn Model.remove_any_range(
  edit self,
  table: port Table<Pair, K>,
  name: Field,
  edit rng: random.Rng,
  key_count: Int,
) {
  serving = @states[Int(name)].serving else {
    is_building = @states[Int(name)].has_build()
    refusal: QueryError = if is_building { :still_building } else { :no_such_index }
    expect try_removing(table, name.name, Range {}) fails refusal
    return
  }

  range = @random_range(edit rng, serving.field, key_count)
  wanted = @rows_in(serving.field, range)
  before = table.list_indexes()
  match try_removing(table, name.name, range) {
    :done(removed) => {
      expect removed == wanted
      for found in removed { _ = @rows.swap_remove(found.id) }
    }
    :held(job, count) => {
      expect 1 <= count <= wanted.size and table.list_indexes() == before
      expect table.status(job.name) is some(:building(progress)) and progress.is_slowing_writers
    }
  }
}

// Queues a first build, or a replacement on `new_field` if the name has an index. That's done by
// the test's own unit of work, or else in a request that then ends.
pub fn Model.queue(
  edit self,
  table: port Table<Pair, K>,
  name: Field,
  new_field: Field,
  is_unique: Bool,
  batch_size: BatchSize,
  is_in_request: Bool = false,
) {
  is_replacement = @states[Int(name)].serving is not none
  field = if is_replacement { new_field } else { name }
  plan = IndexPlan { name: name.name, key_of: @keys[Int(field)], is_unique, batch_size }
  job = if is_in_request {
    tasks.isolated(() => queue_on(table, plan, is_replacement))
  } else {
    queue_on(table, plan, is_replacement)
  }

  for edit ended in @endings {
    if ended.0.name == job.name and ended.1 != :published { ended.1 = :replaced }
  }

  @queue_on_other(name)
  if @states[Int(name)].queued is some(earlier) {
    @endings.push((earlier.keyed.job, :replaced))
    build(table, earlier.keyed.job)
  }

  @states[Int(name)].queued = Queued {
    keyed: Keyed { job, field },
    has_request_ended: is_in_request,
  }

  @try_refused_plans(table, name)
}

fn queue_on<K: Key + Ordered + Copy + Owned>(
  table: port Table<Pair, K>,
  plan: IndexPlan<Pair, K>,
  is_replacement: Bool,
) -> Job {
  if is_replacement { table.replace_index(plan) } else { table.create_index(plan) }
}

// Makes whichever of the two calls have to fail. They mustn't end a job that would give way.
fn Model.try_refused_plans(self, table: port Table<Pair, K>, name: Field) {
  state = @states[Int(name)]
  plan = IndexPlan { name: name.name, key_of: @keys[Int(name)] }
  if state.serving is not none or state.is_held() {
    expect table.create_index(plan) fails NameInUse { .. }
  }

  if state.serving is none {
    expect table.replace_index(plan) fails :not_published
  } else if state.is_held() {
    expect table.replace_index(plan) fails :already_being_replaced
  }
}

fn Model.begin_queued(edit self, table: port Table<Pair, K>, name: Field) {
  queued = @states[Int(name)].queued.take() else return
  @states[Int(name)].building = (queued.keyed, begin_on(table, queued.keyed.job))
  @try_refused_plans(table, name)
}

pub fn Model.start(
  edit self,
  table: port Table<Pair, K>,
  name: Field,
  new_field: Field,
  is_unique: Bool,
  batch_size: BatchSize,
) {
  @queue(table, name, new_field, is_unique, batch_size)
  @begin_queued(table, name)
}

// Takes the next step of the name's build, if it has one.
pub fn Model.advance(edit self, table: port Table<Pair, K>, name: Field) {
  (keyed, stage) = @states[Int(name)].building.take() else return @begin_queued(table, name)
  if stage is :switching(_) {
    @states[Int(name)].duplicates_at_switch = @duplicates_on(keyed.field)
  }

  next = next_stage(table, keyed.job, stage)
  if next is :ended {
    leave(table, keyed.job)
    @note_ending(table, keyed, name)
  } else {
    @states[Int(name)].building = (keyed, next)
  }
}

pub fn Model.cancel(edit self, table: port Table<Pair, K>, name: Field) {
  expect table.cancel(name.name) == @states[Int(name)].has_build()
  @note_cancel(name)
  expect table.status(name.name) == @states[Int(name)].status
}

fn Model.note_cancel(edit self, name: Field) {
  edit state = @states[Int(name)]
  if state.has_build() { state.status = :canceled }
  if state.queued.take() is some(queued) { @endings.push((queued.keyed.job, :canceled)) }
  (keyed, stage) = state.building.take() else return
  @canceled.push((keyed.job, stage))
  @endings.push((keyed.job, :canceled))
}

pub fn Model.drop(edit self, table: port Table<Pair, K>, name: Field) {
  expect drop_index(table, name.name) == (@states[Int(name)].serving is not none)
  if @states[Int(name)].serving is none { return }
  @note_cancel(name)
  @stop_serving(name, :dropped)
  @states[Int(name)].status = :dropped
}

fn Model.stop_serving(edit self, name: Field, ending: Status<K>) {
  serving = @states[Int(name)].serving.take() else return
  for edit ended in @endings {
    if ended.0 == serving.job { ended.1 = ending }
  }
}

// A canceled builder may take its next step after a new build has begun under the same name.
pub fn Model.step_canceled_builder(edit self, table: port Table<Pair, K>) {
  (job, stage) = @canceled.pop() else return
  next = next_stage(table, job, stage)
  if next is :ended { leave(table, job) } else { @canceled.push((job, next)) }
}

fn Model.note_ending(edit self, table: port Table<Pair, K>, keyed: Keyed, name: Field) {
  duplicates = @states[Int(name)].duplicates_at_switch
  has_failed = keyed.job.is_unique and not duplicates.is_empty()
  ending: Status<K> = if has_failed { :duplicates(Frozen.of(duplicates)) } else { :published }
  expect table.status(name.name) == ending
  @endings.push((keyed.job, ending))
  @states[Int(name)].status = ending
  if not has_failed {
    @stop_serving(name, :replaced)
    @states[Int(name)].serving = keyed
  }
}
