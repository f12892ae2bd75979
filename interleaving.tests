// Runs a table beside model.tests' Map, with the builders' steps in any order among the writes.

import random
import tasks
import ./core/page { page_size }
import ./liveindex {
  BatchSize, Field, IndexReplaced, Match, Pair, Pairs, QueryError, Range, Table, WriteError, key_in,
  remove_range,
}
import ./model { Keyed, Model }

with Pairs = Table<Pair, Int>.new()

// How a run picks its steps. They use the names of the first `field_count` fields.
// `share_of_ranges` is how many of the steps that aren't single writes remove a range, and
// `share_left_queued` is how many jobs aren't begun at once.
data Mix {
  key_count: Int,
  field_count: Int,
  batch_size: BatchSize,
  share_of_writes: F64,
  share_of_ranges: F64,
  share_left_queued: F64 = 0.0,
}

fn Model.take_any_step(edit self, table: port Table<Pair, K>, edit rng: random.Rng, mix: Mix) {
  name = Field.all[rng.below(mix.field_count)]
  if rng.chance(mix.share_of_writes) {
    @write(table, @random_write(edit rng, mix.key_count))
  } else if rng.chance(mix.share_of_ranges) {
    @remove_any_range(table, name, edit rng, mix.key_count)
  } else if rng.chance(0.05) {
    @cancel(table, name)
  } else if rng.chance(0.07) {
    @drop(table, name)
  } else if rng.chance(0.1) {
    @step_canceled_builder(table)
  } else if @states[Int(name)].is_held() or (@states[Int(name)].has_build() and rng.chance(0.5)) {
    @advance(table, name)
  } else {
    (field, is_unique) = (Field.all[rng.below(Field.all.size)], rng.chance(0.6))
    if rng.chance(mix.share_left_queued) {
      @queue(table, name, field, is_unique, mix.batch_size, is_in_request: rng.chance(0.7))
    } else {
      @start(table, name, field, is_unique, mix.batch_size)
    }
  }
}

// Writes go on until the last build has ended, and then some more reach the published indexes.
fn Model.finish(edit self, table: port Table<Pair, K>, edit rng: random.Rng, mix: Mix) {
  while @states.any(state => state.has_build()) {
    for name in Field.all {
      @advance(table, name)
      @write(table, @random_write(edit rng, mix.key_count))
    }
  }

  for _ in 0..10 { @write(table, @random_write(edit rng, mix.key_count)) }
  @check(table)
}

fn run_small_table<K: Key + Ordered + Copy + Owned>(
  table: port Table<Pair, K>,
  take keys: List<fn(Pair) -> K>,
  seed: u64,
) {
  var rng = random.new(seed), model = Model.new(keys)
  mix = Mix {
    key_count: rng.between(1, 60),
    field_count: rng.between(2, 4),
    batch_size: rng.between(1, 4),
    share_of_writes: 0.3 + rng.float() * 0.6,
    share_of_ranges: [0.0, 0.1, 0.3][rng.below(3)],
    share_left_queued: [0.0, 0.5][rng.below(2)],
  }

  for _ in 0..rng.below(12) {
    model.write(table, model.random_write(edit rng, mix.key_count))
  }

  for _ in 0..120 {
    model.take_any_step(table, edit rng, mix)
    model.check(table)
  }

  model.finish(table, edit rng, mix)
}

// The rows end just short of a third page, so inserts start one during the builds. All four builds
// begin together, and so borrow the same pages. Only `right` starts with duplicates. Then `left`
// is replaced by an index on that field, and again while ranges are removed.
fn run_large_table<K: Key + Ordered + Copy + Owned>(
  table: port Table<Pair, K>,
  take keys: List<fn(Pair) -> K>,
  seed: u64,
) {
  var rng = random.new(seed), model = Model.new(keys)
  size = 2 * page_size - rng.between(1, 4)
  mix = Mix {
    key_count: size * [1, 1000][rng.below(2)],
    field_count: 4,
    batch_size: [2, 1500, page_size + 500][rng.below(3)],
    share_of_writes: 0.7,
    share_of_ranges: 0.0,
  }

  for n in 0..size {
    model.write(table, :insert(Pair { left: n * 7919 % 10_007 * 4096, right: n % 4000 }))
  }

  for name in Field.all {
    model.start(table, name, name, name != :left and rng.chance(0.7), mix.batch_size)
  }

  for _ in 0..100 { model.take_any_step(table, edit rng, mix) }
  model.finish(table, edit rng, mix)

  model.start(table, :left, :right, rng.chance(0.5), mix.batch_size)
  model.finish(table, edit rng, mix)

  model.start(table, :left, :sum, false, mix.batch_size)
  for _ in 0..4 {
    model.advance(table, :left)
    model.remove_any_range(table, :left, edit rng, mix.key_count)
  }

  model.finish(table, edit rng, mix)
}

// A record can't be packed.
data Plot { block: Int, number: Int }

Plot is Ordered

fn plot_in(row: Pair, field: Field) -> Plot {
  Plot { block: key_in(row, field) % 7, number: key_in(row, field) }
}

// These are packed, and some are long enough to need tails.
fn text_in(row: Pair, field: Field) -> Text {
  "{"ab".repeat(key_in(row, field) % 5 * 6)}{key_in(row, field)}"
}

locked port Plots = Table<Pair, Plot>
locked port Texts = Table<Pair, Text>

with Plots = Table<Pair, Plot>.new(), Texts = Table<Pair, Text>.new()

test "a table agrees with a Map, however writes and builds interleave" (seed: u64) {
  run_small_table(Pairs, Field.all.map(field => key_in(_, field)), seed)
}

test "a table agrees with a Map if its keys are text" (seed: u64) {
  run_small_table(Texts, Field.all.map(field => text_in(_, field)), seed)
}

test "a table agrees with a Map if its indexes are plain" (seed: u64) {
  run_small_table(Plots, Field.all.map(field => plot_in(_, field)), seed)
}

// Each run is slow, so there are few.
test "a table of several pages and many leaves agrees with a Map" {
  set_time_limit(120s)
  seed = u64(each(0..4))
  match each("numbers", "text", "records") {
    "numbers" => run_large_table(Pairs, Field.all.map(field => key_in(_, field)), seed)
    "text" => run_large_table(Texts, Field.all.map(field => text_in(_, field)), seed + 4)
    else => run_large_table(Plots, Field.all.map(field => plot_in(_, field)), seed + 8)
  }
}

type Outcome = removed(List<Match<Pair, Int>>) | refused(QueryError) | index_replaced

// Where a removal that runs in a task of its own leaves its outcome.
type Mailbox { outcome: Outcome? = none }

fn Mailbox.post(edit self, take outcome: Outcome) { @outcome = outcome }
fn Mailbox.collect(edit self) -> Outcome? { @outcome.take() }

shared port Outcomes = Mailbox { post, collect }

fn outcome_of_removing(name: Field, range: Range<Int>) -> Outcome {
  :removed(remove_range(Pairs, name.name, range)) catch e {
    match e {
      QueryError(refusal) => :refused(refusal)
      IndexReplaced(_) => :index_replaced
      WriteError(_) => panic("nothing interrupts the removal")
    }
  }
}

// What a removal has to do if it goes on now. `meant` served when it was called.
fn outcome_now(model: Model<Int>, name: Field, meant: Keyed, range: Range<Int>) -> Outcome {
  state = model.states[Int(name)]
  serving = state.serving
    else return :refused(if state.has_build() { :still_building } else { :no_such_index })
  if serving == meant { :removed(model.rows_in(meant.field, range)) } else { :index_replaced }
}

// Calls a removal, and takes any steps for as long as it waits. It gets a turn after every few.
fn remove_among_steps(edit model: Model<Int>, name: Field, edit rng: random.Rng, mix: Mix) {
  meant = model.states[Int(name)].serving else return
  range = model.random_range(edit rng, meant.field, mix.key_count)
  _ = tasks.all(
    () => loop {
      _ = tasks.sleep(1m)
      if Outcomes.collect() is some(outcome) {
        expect outcome == outcome_now(model, name, meant, range)
        if outcome is :removed(rows) {
          for found in rows { _ = model.rows.swap_remove(found.id) }
        }

        break
      }

      for _ in 0..rng.between(1, 20) { model.take_any_step(Pairs, edit rng, mix) }
    },
    () => Outcomes.post(outcome_of_removing(name, range)),
  )

  model.check(Pairs)
}

test "a range removal goes by the index that it was called on, whatever happens while it waits" (
  seed: u64,
) with Outcomes = Mailbox {} {
  var rng = random.new(seed), model = Model.new(Field.all.map(field => key_in(_, field)))
  mix = Mix {
    key_count: 60,
    field_count: 2,
    batch_size: rng.between(1, 4),
    share_of_writes: 0.5,
    share_of_ranges: 0.0,
  }

  for _ in 0..300 {
    model.take_any_step(Pairs, edit rng, mix)
    if model.states.any(state => state.building is some((_, :switching(_)))) {
      remove_among_steps(edit model, Field.all[rng.below(mix.field_count)], edit rng, mix)
    }
  }
}
