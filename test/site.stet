// Times a property site's three index builds, among two writers and a reader, and then checks the
// indexes. With no arguments it runs both tables at a size that suits a test.
//
//     site [listings|numbers ROWS [WRITES_PER_SECOND]]

import cores
import liveindex { IndexPlan, Range, RowId, Table }
import random
import tasks
import ./support/index_check { check_index }
import ./support/waits { Waits }
import ./support/work { Rounds, Work }

const writer_count = 2
const page_size = 50
const streets = ["Elm Row", "Station Road", "Victoria Terrace", "Mill Lane", "Church Street"]

const towns = [
  "Kingston upon Thames",
  "Newcastle upon Tyne",
  "Stratford-upon-Avon",
  "Bury St Edmunds",
]

data Listing { reference: Text, postcode: Text, address: Text, price: Int }
data Numbers { reference: Int, postcode: Int, price: Int }
type Field = price | postcode | reference

// `rate` is how many writes each writer makes in a second, if it ever rests.
data Load { rows: Int, rate: Int? }

locked port Listings = Table<Listing, (Int, Text)>
locked port Figures = Table<Numbers, Int>

fn main() -> u8 {
  args = Env.args()
  if args.is_empty() {
    run_listings(Load { rows: 300_000, rate: none })
    run_numbers(Load { rows: 1_000_000, rate: 5_000 })
    return 0
  }

  load = match args[1..].map(arg => arg.to_int()) {
    [some(rows)] if rows >= writer_count => Load { rows, rate: none }
    [some(rows), some(rate)] if rows >= writer_count and rate > 0 => Load { rows, rate }
    else => return usage()
  }

  match args[0] {
    "listings" => run_listings(load)
    "numbers" => run_numbers(load)
    else => return usage()
  }

  0
}

fn usage() -> u8 {
  Log.line("usage: site [listings|numbers ROWS [WRITES_PER_SECOND]], with a row for each writer")
  2
}

fn run_listings(load: Load) {
  with Listings = Table<Listing, (Int, Text)>.new() {
    plans = Field.all.map(field => plan_for(field, listing_key(_, field)))
    run(Listings, load, plans, (serial, luck) => listing_of(serial, luck, load))
  }
}

fn run_numbers(load: Load) {
  with Figures = Table<Numbers, Int>.new() {
    plans = Field.all.map(field => plan_for(field, number_key(_, field)))
    run(Figures, load, plans, (serial, luck) => numbers_of(serial, luck, load))
  }
}

fn plan_for<Row, K>(field: Field, take key_of: fn(Row) -> K) -> IndexPlan<Row, K> {
  IndexPlan { name: field.name, key_of, is_unique: field == :reference }
}

// Each serial number has its own reference, and they're in no order. `luck` picks the rest.
fn numbers_of(serial: Int, luck: Int, load: Load) -> Numbers {
  Numbers {
    reference: serial * 2_654_435_761 % 10_000_000_019,
    postcode: serial * 48_271 % 2_147_483_647 % (load.rows / 11 + 1),
    price: 50_000 + luck % 1_950_000,
  }
}

fn listing_of(serial: Int, luck: Int, load: Load) -> Listing {
  Numbers { reference, postcode, price } = numbers_of(serial, luck, load)
  code = postcode * 7_919
  area = "{letter(code)}{letter(code / 26)}{1 + code / 676 % 29}"
  Listing {
    reference: "LST-{reference.zero_pad(11)}",
    postcode: "{area} {code / 19_604 % 10}{letter(code / 196_040)}{letter(code / 5_097_040)}",
    address: "{1 + reference % 300} {streets[reference % 5]}, {towns[postcode % 4]}",
    price,
  }
}

fn letter(n: Int) -> Char { Char(u8(65 + n % 26)) }

fn listing_key(listing: Listing, field: Field) -> (Int, Text) {
  match field {
    :price => (listing.price, "")
    :postcode => (0, listing.postcode)
    :reference => (0, listing.reference)
  }
}

fn number_key(numbers: Numbers, field: Field) -> Int {
  match field {
    :price => numbers.price
    :postcode => numbers.postcode
    :reference => numbers.reference
  }
}

fn run<Row: Owned + Copy, K: Key + Ordered + Copy + Owned>(
  table: port Table<Row, K>,
  load: Load,
  plans: [IndexPlan<Row, K>],
  row_of: concurrent fn(Int, Int) -> Row,
) {
  var rng = random.new(0), inserts = Waits.new()
  began = Clock.monotonic()
  ids = List.filled_by(load.rows, serial => {
    row = row_of(serial, rng.below(1 << 40))
    start = Clock.monotonic()
    id = liveindex.insert(table, row)
    inserts.note_call(start)
    id
  })

  Console.print("filled in {(Clock.monotonic() - began).ms()} ms, by inserts: {inserts}")
  with Work = Rounds.new() {
    cores.each(2 + writer_count, core => match core {
      0 => build_indexes(table, plans)
      1 => read(table, load, plans, row_of)
      else => write(table, load, core - 2, ids, row_of)
    })
  }

  for plan in plans { check_index(table, plan, page_size: 1_000) }
}

// Builds each index in turn, and then starts a spare one, for the reader to cancel.
fn build_indexes<Row: Owned + Copy, K: Key + Ordered + Copy + Owned>(
  table: port Table<Row, K>,
  plans: [IndexPlan<Row, K>],
) {
  _ = tasks.sleep(200ms)  // The writers get going first.
  for plan in plans {
    start = Clock.monotonic()
    liveindex.build(table, table.create_index(plan))
    Console.print("built by {plan.name} in {(Clock.monotonic() - start).ms()} ms")
  }

  liveindex.build(table, table.create_index(IndexPlan { ..plans[1], name: "spare" }))
  Work.end()
}

// Half of the steps are updates, and the rest remove a row and insert another.
fn write<Row: Owned + Copy, K: Key + Ordered + Copy + Owned>(
  table: port Table<Row, K>,
  load: Load,
  writer: Int,
  all_ids: [RowId],
  row_of: fn(Int, Int) -> Row,
) {
  var rng = random.new(u64(1 + writer)), writes = Waits.new(), next_serial = load.rows + writer
  var own = List.filled_by(load.rows / writer_count, n => {
    serial = n * writer_count + writer
    (all_ids[serial], serial)
  })

  began = Clock.monotonic()
  while writes.count % 16 != 0 or not Work.has_ended() {
    pick = rng.below(own.size)
    (id, serial) = own[pick]
    if rng.chance(0.5) {
      row = row_of(serial, rng.below(1 << 40))
      start = Clock.monotonic()
      liveindex.update(table, id, row)
      writes.note_call(start)
    } else {
      row = row_of(next_serial, rng.below(1 << 40))
      var start = Clock.monotonic()
      liveindex.remove(table, id)
      writes.note_call(start)
      start = Clock.monotonic()
      own[pick] = (liveindex.insert(table, row), next_serial)
      writes.note_call(start)
      next_serial += writer_count
    }

    if load.rate is some(rate) {
      due = began + 1s * writes.count / rate
      if due > Clock.monotonic() { _ = tasks.sleep(due - Clock.monotonic()) }
    }
  }

  Console.print("writes: {writes}")
}

// Looks up keys and pages. It also cancels the spare build, once its scan has ended.
fn read<Row: Owned + Copy, K: Key + Ordered + Copy + Owned>(
  table: port Table<Row, K>,
  load: Load,
  plans: [IndexPlan<Row, K>],
  row_of: fn(Int, Int) -> Row,
) {
  var rng = random.new(9), queries = Waits.new(), cancels = Waits.new(), published = 0
  while not Work.has_ended() {
    if published < plans.size and table.status(plans[published].name) is some(:published) {
      published += 1
    }

    if published == 0 {
      _ = tasks.sleep(1ms)
      continue
    }

    for n in 0..32 {
      plan = plans[rng.below(published)]
      key = plan.key_of(row_of(rng.below(load.rows), rng.below(1 << 40)))
      start = Clock.monotonic()
      if n % 2 == 0 {
        _ = table.find(plan.name, key)
      } else {
        _ = table.range(plan.name, Range { at_least: key, limit: page_size })
      }

      queries.note_call(start)
    }

    if table.status("spare") is some(:building(progress))
        and progress.phase is :sorting | :catching_up {
      start = Clock.monotonic()
      _ = table.cancel("spare")
      cancels.note_call(start)
    }
  }

  Console.print("queries: {queries}")
  Console.print("cancels: {cancels}")
}
