// Helpers for the tests that take a builder's steps one at a time. Those are in each part's own
// .tests file, and in interleaving.tests.

pub data Pair { left: Int, right: Int }
pub type Field = left | right | sum | left_again

pub fn key_in(row: Pair, field: Field) -> Int {
  match field {
    :left | :left_again => row.left
    :right => row.right
    :sum => row.left + row.right
  }
}

pub locked port Pairs = Table<Pair, Int>

fn pair(left: Int) -> Pair { Pair { left, right: 0 } }

// The index has its field's name.
fn plan_on(field: Field, is_unique: Bool = false) -> IndexPlan<Pair, Int> {
  IndexPlan { name: field.name, key_of: key_in(_, field), is_unique }
}

fn IndexPlan.in_batches_of(take self, batch_size: BatchSize) -> IndexPlan<Row, K> {
  IndexPlan { ..self, batch_size }
}

fn create_left_index(is_unique: Bool = false) -> Job {
  Pairs.create_index(plan_on(:left, is_unique))
}

fn replace_left_index() -> Job {
  Pairs.replace_index(IndexPlan { ..plan_on(:sum), name: "left" }.in_batches_of(2))
}

fn publish_right_index() { build(Pairs, Pairs.create_index(plan_on(:right))) }

// It needs a table that has lost no row, so that every id is of the first generation.
fn every_row() -> List<(RowId, Pair)> {
  List.filled_by(Pairs.size(), slot => {
    id = RowId { slot: u32(slot), generation: 0 }
    (id, Pairs.get(id) else panic("no row was removed"))
  })
}

fn progress_of(job: Job) -> Progress {
  some(:building(progress)) = Pairs.status(job.name) else panic("the build is under way")
  progress
}

pub fn begin_on<Row: Owned + Copy, K: Key + Ordered + Copy + Owned>(
  table: port Table<Row, K>,
  job: Job,
) -> Stage<Row, K> {
  :scanning(begin_scan(table, job) else panic("the job is waiting for a builder"))
}

// Takes steps until the builder has fetched its last batch, and writers are held for the switch.
fn run_until_switch<Row: Owned + Copy>(
  table: port Table<Row, Int>,
  job: Job,
  take from: Stage<Row, Int>,
) -> Stage<Row, Int> {
  var stage = from
  while stage is not :switching(_) { stage = next_stage(table, job, stage) }
  stage
}

fn finish_build<Row: Owned + Copy>(
  table: port Table<Row, Int>,
  job: Job,
  take from: Stage<Row, Int>,
) {
  var stage = from
  while stage is not :ended { stage = next_stage(table, job, stage) }
  leave(table, job)
}

pub fn leave<Row: Owned + Copy, K: Key + Ordered + Copy + Owned>(
  table: port Table<Row, K>,
  job: Job,
) {
  while table.leave(job) is none {}
}

// A range removal's first try.
pub fn try_removing<K: Key + Ordered + Copy + Owned>(
  table: port Table<Pair, K>,
  index: Str,
  range: Range<K>,
) -> Removal<Pair, K> fails QueryError {
  var meant: IndexId? = none
  table.try_remove_range(index, edit meant, range) catch IndexReplaced(_) {
    panic("a first try goes by the index that it finds")
  }
}
