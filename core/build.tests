import ./key_function { share }
import ./page { page_size }
import ./tree { Entry }

fn tens(row: Int) -> Int { row / 10 }

fn id(slot: u32) -> RowId { RowId { slot, generation: 0 } }

fn entry(key: Int, slot: u32) -> Entry<Int> { Entry { key, slot } }

// A build on rows whose keys are their slots.
type Fixture { rows: Rows<Int>, build: Build<Int, Int> }

fn Fixture.new(size: Size, batch_size: BatchSize = 2) -> Fixture {
  var rows = Rows<Int>.new(), build = Build<Int, Int>.new(share(tens), batch_size)
  for slot in 0..size { rows.insert(slot * 10) }
  expect build.begin()
  Fixture { rows, build }
}

fn Fixture.scan(edit self) -> Batch<Entry<Int>> {
  Stretch { rows: loan, is_last } = @build.scan(edit @rows)
  var items = List<Entry<Int>>()
  loan.each_slot(loan.start, loan.end, (slot, contents) => if contents is some(row) {
    items.push(entry(tens(row), u32(slot)))
  })

  Batch { items, is_last }
}

fn Fixture.finish_scan(edit self) {
  while not @scan().is_last {}
}

fn Fixture.drain(edit self) -> Batch<Change<Int>> { @build.drain(@rows) }

// Each write returns false if it was held back.
fn Fixture.update(edit self, slot: u32, row: Int) -> Bool {
  if @build.holds_back(@rows, id(slot), row) { return false }
  @build.note_write(@rows, id(slot), row)
  _ = @rows.update(id(slot), row)
  true
}

fn Fixture.insert(edit self, row: Int) -> Bool {
  next = @rows.next_id() else panic("the table is small")
  if @build.holds_back(@rows, next, row) { return false }
  @build.note_write(@rows, next, row)
  @rows.insert(row)
  true
}

fn Fixture.remove_all(edit self, slots: [u32]) -> Bool {
  if @build.is_holding_writers(@build.cost_of_removing(@rows, slots)) { return false }
  for slot in slots {
    @build.note_write(@rows, id(slot), none)
    _ = @rows.remove(id(slot))
  }

  true
}

test "a build begins only once" {
  var fixture = Fixture.new(1)
  expect not fixture.build.begin()
}

test "a write is logged only if the scan has passed its row" {
  var fixture = Fixture.new(4)
  expect fixture.scan().items == [entry(0, 0), entry(1, 1)]
  expect fixture.update(2, 70) and fixture.insert(80)
  expect fixture.build.log.size == 0
  expect fixture.update(1, 90)
  expect fixture.build.log.size == 1

  expect fixture.scan() == Batch { items: [entry(7, 2), entry(3, 3)], is_last: false }
  expect fixture.scan() == Batch { items: [entry(8, 4)], is_last: true }
  expect fixture.drain().items == [Change { slot: 1, stale: 1, fresh: 9 }]
}

test "a write that keeps its key isn't logged" {
  var fixture = Fixture.new(2)
  fixture.finish_scan()
  expect fixture.update(1, 15)
  expect fixture.drain().items.is_empty()
}

test "a row that changes many times is one change, from its first key to its last" {
  var fixture = Fixture.new(2)
  fixture.finish_scan()
  expect fixture.update(1, 50) and fixture.update(1, 60) and fixture.update(1, 70)
  expect fixture.drain().items == [Change { slot: 1, stale: 1, fresh: 7 }]
}

test "the switch holds back only the writes that would change the index" {
  var fixture = Fixture.new(2)
  fixture.finish_scan()
  expect fixture.drain().is_last
  expect not fixture.update(1, 50) and not fixture.insert(50)
  expect fixture.update(1, 15)
}

test "writers aren't slowed while the builder gains on them" {
  var fixture = Fixture.new(12)
  fixture.finish_scan()
  for slot in 0..6 { expect fixture.update(u32(slot), 500) }
  while not fixture.drain().is_last {
    expect fixture.insert(600)
    expect fixture.build.pace.credit is none
  }
}

test "writers that keep up with the builder get one change for every two of its own" {
  var fixture = Fixture.new(12)
  fixture.finish_scan()
  for slot in 0..6 { expect fixture.update(u32(slot), 500) }
  _ = fixture.drain()
  expect fixture.update(6, 500) and fixture.update(7, 500)

  _ = fixture.drain()
  expect fixture.update(8, 500) and not fixture.update(9, 500)

  // These add nothing to the log: one row is in it already, and the other keeps its key.
  expect fixture.update(8, 700) and fixture.update(9, 95)

  _ = fixture.drain()
  expect fixture.update(9, 500) and not fixture.update(10, 500)
}

test "slowed writers aren't stopped altogether if a batch is one change" {
  var fixture = Fixture.new(12, batch_size: 1)
  fixture.finish_scan()
  for slot in 0..6 { expect fixture.update(u32(slot), 500) }
  _ = fixture.drain()
  expect fixture.update(6, 500)

  for slot in 7..10 {
    _ = fixture.drain()
    expect not fixture.update(u32(slot), 500)
    _ = fixture.drain()
    expect fixture.update(u32(slot), 500)
  }
}

test "slowed writers remove several rows at once only when they've earned them all" {
  var fixture = Fixture.new(20)
  fixture.finish_scan()
  for slot in 0..12 { expect fixture.update(u32(slot), 500) }
  _ = fixture.drain()
  expect fixture.remove_all([12, 13])

  // Slot 11 is in the log already, so it's free.
  for _ in 0..2 {
    _ = fixture.drain()
    expect not fixture.remove_all([11, 14, 15, 16])
  }

  _ = fixture.drain()
  expect not fixture.remove_all([14, 15, 16, 17])
  expect fixture.remove_all([11, 14, 15, 16]) and not fixture.remove_all([17])
}

test "the switch holds back a removal of any rows, but not of none" {
  var fixture = Fixture.new(2)
  fixture.finish_scan()
  expect fixture.drain().is_last
  expect not fixture.remove_all([1]) and fixture.remove_all([])
}

test "removals leave the scan no more to do, so it never holds them back" {
  var fixture = Fixture.new(6)
  _ = fixture.scan()
  expect fixture.insert(1) and fixture.insert(2)
  _ = fixture.scan()
  expect fixture.insert(3) and not fixture.insert(4)
  expect fixture.remove_all([2, 3, 4, 5]) and fixture.build.log.size == 2
}

test "inserts that outrun the scan are slowed, but not during the sort" {
  var fixture = Fixture.new(6)
  _ = fixture.scan()
  expect fixture.insert(1) and fixture.insert(2)
  _ = fixture.scan()
  expect fixture.insert(3) and not fixture.insert(4)
  expect fixture.update(0, 500) and fixture.update(5, 500)

  fixture.finish_scan()
  for row in 0..20 { expect fixture.insert(row) }
}

test "a build ends against writers that do all they're allowed to" {
  var fixture = Fixture.new(each(0..12))
  burst = each(1, 2, 3, 20)
  var batches = 0
  while fixture.build.phase != :switching {
    for _ in 0..burst { _ = fixture.insert(0) }
    if fixture.build.phase == :scanning { _ = fixture.scan() } else { _ = fixture.drain() }
    batches += 1
    expect batches <= 11 + 4 * burst
  }
}

test "a large table is scanned in steps that are longer than a batch" {
  var fixture = Fixture.new(10 * scan_steps + 1)
  for _ in 0..scan_steps { expect fixture.scan().items.size == 10 }
  expect fixture.scan() == Batch { items: [entry(320, 320)], is_last: true }
}

test scan_step {
  0, 256             => 256
  3_200_000, 256     => 100_000
  10_000_000, 256    => 131_072
  1 << 32, 256       => 131_072
  1 << 32, 1_000_000 => 1_000_000
}

test "a long log is drained one batch at a time" {
  var fixture = Fixture.new(100)
  fixture.finish_scan()
  for slot in 0..100 { expect fixture.update(u32(slot), 5000) }
  var sizes = List<Int>()
  while fixture.build.phase != :switching { sizes.push(fixture.drain().items.size) }
  expect sizes == List.filled(50, 2)
}

test "rows that were changed during a loan are taken back a page at a time" {
  var fixture = Fixture.new(2 * page_size + 1)
  _ = fixture.build.call_off_switch(edit fixture.rows)
  slots = [0, 1, page_size, page_size + 1, 2 * page_size].map(u32)
  for slot in slots { expect fixture.update(slot, -1) }

  expect [0, 1, 2].map(_ => fixture.build.return_rows(edit fixture.rows)) == [false, false, true]
  expect slots.all(slot => fixture.rows.get(id(slot)) == -1)
}
