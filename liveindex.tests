// Runs a table beside a plain Map, with the builders' steps in any order among the writes.

import random

data Pair { left: Int, right: Int }
type Field = left | right

fn key_in(row: Pair, field: Field) -> Int {
  if field == :left { row.left } else { row.right }
}

locked port Pairs = Table<Pair, Int>

with Pairs = Table<Pair, Int>.new()

// What the test knows of the index on one field.
type State = absent | building(Job, Stage<Int>) | published

type Model { rows: Map<RowId, Pair> = Map(), states: List<State> = [:absent, :absent] }

// The plain version of an index: every row, sorted.
fn Model.index_on(self, field: Field) -> List<Match<Pair, Int>> {
  @rows
    .map((id, row) => Match { key: key_in(row, field), id, row })
    .sorted_by(found => (found.key, found.id))
}

fn Model.check(self) {
  expect Pairs.size() == @rows.size
  for id, row in @rows { expect Pairs.get(id) == row }
  for field in Field.all {
    match @states[Int(field)] {
      :absent => expect Pairs.range(field.name, Range {}) fails :no_such_index
      :building(_, _) => expect Pairs.range(field.name, Range {}) fails :still_building
      :published => expect Pairs.range(field.name, Range {}) == @index_on(field)
    }
  }
}

fn Model.random_write(self, edit rng: random.Rng, key_count: Int) -> Write<Pair> {
  row = Pair { left: rng.below(key_count), right: rng.below(key_count) }
  id = rng.choice(@rows.keys()) else return :insert(row)
  match rng.below(5) {
    0 | 1 => :insert(row)
    2 => :remove(id)
    else => :update(id, row)
  }
}

fn Model.write(edit self, write: Write<Pair>) {
  :done(id, previous) = Pairs.try_write(write) else return
  expect previous == @rows.get(id)
  match write {
    :insert(row) | :update(_, row) => @rows[id] = row
    :remove(_) => _ = @rows.swap_remove(id)
  }
}

// Starts the field's build, or takes its next step.
fn Model.advance(edit self, field: Field, batch_size: BatchSize) {
  @states[Int(field)] = match @states[Int(field)] {
    :absent => {
      job = Pairs.create_index(IndexPlan { name: field.name, key_of: key_in(_, field), batch_size })
      expect Pairs.begin(job)
      :building(job, :scanning([]))
    }
    :building(job, stage) => {
      next = next_stage(Pairs, job, stage)
      if next is :ended { :published } else { :building(job, next) }
    }
    :published => :published
  }
}

test "a table agrees with a Map, however writes and builds interleave" (seed: u64) {
  var rng = random.new(seed), model = Model {}
  key_count = rng.between(1, 60)
  batch_size = rng.between(1, 4)
  share_of_writes = 0.3 + rng.float() * 0.6
  for _ in 0..rng.below(12) { model.write(model.random_write(edit rng, key_count)) }
  for _ in 0..80 {
    if rng.chance(share_of_writes) {
      model.write(model.random_write(edit rng, key_count))
    } else {
      model.advance(Field.all[rng.below(2)], batch_size)
    }

    model.check()
  }

  for field in Field.all {
    while model.states[Int(field)] is :building(_, _) { model.advance(field, batch_size) }
  }

  model.check()
}
