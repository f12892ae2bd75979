// A build as the table sees it: how far the scan has come, and what has changed behind it. The
// unfinished entries are not here. The builder keeps them, where no query can reach them.

import ./entries { Change, has_distinct_changes }
import ./key_function { KeyOf }
import ./pace { Pace }
import ./rows { Loan, Receipt, RowId, Rows }
import ./side_log { BatchSize, Record, SideLog }

// Lending rows costs the table almost nothing, but the builder may wait a while for each turn at
// the lock. So a large table is scanned in this many steps, of at most `longest_scan_step` slots.
const scan_steps = 32
const longest_scan_step = 1 << 17

pub type Phase = queued | scanning | sorting | catching_up | switching | listing_duplicates

// A table has a slot for each row, and keeps those of removed rows for new ones. `slots_to_scan`
// can grow, since the scan also has to pass the rows that are added while it runs.
pub data Progress {
  phase: Phase,
  slots_scanned: Size,
  slots_to_scan: Size,
  changes_taken: Size,
  changes_waiting: Size,
  is_slowing_writers: Bool,
}

// One batch of work for the builder. The last of a phase may be empty.
pub data Batch<T> { items: List<T>, is_last: Bool }

// The same for the scan, whose rows are borrowed.
pub data Stretch<Row: Owned + Copy> { rows: Loan<Row>, is_last: Bool }

pub type Build<Row: Owned + Copy, K: Key + Ordered + Copy + Owned> {
  pub readonly key_of: KeyOf<Row, K>,
  pub readonly phase: Phase,
  slots_scanned: Size = 0,
  changes_taken: Size = 0,
  log: SideLog<K>,
  pace: Pace,
  lent: Receipt = Receipt.empty(),
}
  // The log has only rows that the scan has passed, and it's empty during the switch.
  claim every slot: u32 {
    if @log.record_for(slot) is not none {
      @phase == :listing_duplicates or is_behind(@phase, @slots_scanned, slot)
    }
  }
  claim if @phase == :switching { @log.size == 0 }
  claim if @phase == :queued { @slots_scanned == 0 }

spec fn is_behind(phase: Phase, slots_scanned: Int, slot: u32) -> Bool {
  phase is :sorting | :catching_up | :switching or (phase == :scanning and slot < slots_scanned)
}

pub spec fn Build.batch_size(self) -> Int { @log.batch_size }

pub spec fn Build.key_in(self, row: Row?) -> K? {
  if row is some(live) { @key_of.call(live) } else { none }
}

// The key that the builder has been given for a slot, as the table reckons it when `row` is there.
// The claims below say that only `scan` and `drain` change it, and by just what they hand over.
pub spec fn Build.key_given(self, slot: u32, row: Row?) -> K? {
  if not is_behind(@phase, @slots_scanned, slot) { return none }
  if @log.record_for(slot) is some(record) { record.stale } else { @key_in(row) }
}

pub spec fn Build.key_given_in(self, rows: Rows<Row>, slot: u32) -> K? {
  claim if @phase == :switching { result == @key_in(rows.row_at(slot)) }

  @key_given(slot, rows.row_at(slot))
}

pub fn Build.new(take key_of: KeyOf<Row, K>, batch_size: BatchSize) -> Build<Row, K> {
  claim result.phase == :queued and result.batch_size() == batch_size
  claim identical(result.key_of, key_of)

  Build { key_of, phase: :queued, log: SideLog.new(batch_size), pace: Pace.new() }
}

pub fn Build.progress(self, rows: Rows<Row>) -> Progress {
  Progress {
    phase: @phase,
    slots_scanned: @slots_scanned,
    slots_to_scan: if @phase is :queued | :scanning { rows.slot_count } else { @slots_scanned },
    changes_taken: @changes_taken,
    changes_waiting: @log.size,
    is_slowing_writers: @is_slowing_writers(),
  }
}

// Returns false if the build has already begun.
pub fn Build.begin(edit self) -> Bool {
  if @phase != :queued { return false }
  @phase = :scanning
  true
}

// Lends the next slots, and takes back the last ones. The scan goes on until it meets the end of
// the table, so it also finds the rows that were added meanwhile.
pub fn Build.scan(edit self, edit rows: Rows<Row>) -> Stretch<Row> {
  require @phase == :scanning
  claim rows.reads_as(old rows) and result.rows.is_from(rows)
  claim result.rows.start == old @slots_scanned and result.rows.end == @slots_scanned
  claim @phase == if result.is_last { :sorting } else { :scanning }
  claim result.is_last == (result.rows.end == rows.slot_count)
  claim result.is_last or result.rows.end > result.rows.start

  // The builder is given the rows that it's lent, and those are all that the scan passes.
  claim every slot: u32 {
    @key_given_in(rows, slot)
      == if result.rows.start <= slot < result.rows.end {
        @key_in(result.rows.row_at(slot))
      } else {
        (old self).key_given_in(old rows, slot)
      }
  }

  // No stretch is so long that lending it, or taking it back, holds the table up. The number is
  // written out, so that a change to `longest_scan_step` can't change the rule.
  claim result.rows.end - result.rows.start <= max(@log.batch_size, 131_072)

  backlog = rows.slot_count - @slots_scanned
  count = min(backlog, scan_step(rows.slot_count, @log.batch_size))
  @pace.note_batch(backlog, count)

  loan = @borrow(edit rows, @slots_scanned, @slots_scanned + count)
  @slots_scanned += count
  is_last = count == backlog
  if is_last {
    // The builder takes no batches while it sorts, so slowed writers would stop altogether.
    @pace = Pace.new()
    @phase = :sorting
  }

  Stretch { rows: loan, is_last }
}

// Takes back some of the slots that the builder has finished with, but not so many that storing
// their changes holds the table up. Returns true once all are back.
pub fn Build.return_rows(edit self, edit rows: Rows<Row>) -> Bool {
  claim rows.reads_as(old rows)

  // It stops at the end of the page where it has stored a batch of changes, and no sooner. A page
  // has 4,096 slots. The number is written out, so that a change to `page_size` can't change the
  // rule.
  claim (old rows).waiting() - rows.waiting() < @log.batch_size + 4096
  claim result or (old rows).waiting() - rows.waiting() >= @log.batch_size

  rows.take_back(edit @lent, enough: @log.batch_size)
}

// Returns the oldest changes. The batch that empties the log begins the switch, and from then on
// no write may add to the log.
pub fn Build.drain(edit self, rows: Rows<Row>) -> Batch<Change<K>> {
  require @phase is :sorting | :catching_up
  claim result.items.size <= @log.batch_size
  claim result.is_last == (@log.size == 0) and result.is_last == (@phase == :switching)

  // Each change goes from the key that the builder was given to the one that the row has now.
  claim has_distinct_changes(result.items)
  claim every change in result.items {
    change.stale == (old self).key_given_in(rows, change.slot)
      and change.fresh == @key_given_in(rows, change.slot)
      and change.fresh == @key_in(rows.row_at(change.slot))
  }

  claim every slot: u32 {
    (any change in result.items { change.slot == slot })
      or @key_given_in(rows, slot) == (old self).key_given_in(rows, slot)
  }

  // Each batch brings slowed writers closer to the switch.
  claim if (old self).work_left() is some(before) and not result.is_last {
    @work_left() is some(after) and after < before
  }

  backlog = @log.size
  items = @take_batch(rows)
  @pace.note_batch(backlog, items.size)
  @changes_taken += items.size
  is_last = @log.size == 0
  @phase = if is_last { :switching } else { :catching_up }
  Batch { items, is_last }
}

// Ends the switch without publishing. From then on, writes have no effect on the build. Lends the
// whole table, for the builder to name the duplicates as they are now.
pub fn Build.call_off_switch(edit self, edit rows: Rows<Row>) -> Loan<Row> {
  claim not @is_holding_writers()
  claim rows.reads_as(old rows)
  claim result.start == 0 and result.end == rows.slot_count and result.is_from(rows)

  @phase = :listing_duplicates
  @pace = Pace.new()
  @borrow(edit rows, 0, rows.slot_count)
}

// Whether there's any limit on what writers may add to the backlog.
pub fn Build.is_slowing_writers(self) -> Bool { @phase == :switching or @pace.credit is not none }

// Whether a write that adds `count` items to the backlog has to wait.
pub fn Build.is_holding_writers(self, count: Size = 1) -> Bool {
  (@phase == :switching and count > 0) or @pace.is_used_up(count)
}

// Whether no write that the earlier build held back, of any size, may now go on.
pub spec fn Build.holds_all_held_by(self, earlier: Build<Row, K>) -> Bool {
  every count: Size {
    @is_holding_writers(count) or not earlier.is_holding_writers(count)
  }
}

// Returns how many items it would add to the backlog to remove the rows in these slots.
pub fn Build.cost_of_removing(self, rows: Rows<Row>, slots: [u32]) -> Size {
  claim result == @charge_for(slots)

  slots.count(slot => @adds_to_backlog(rows, rows.id_at(slot), none))
}

// Whether it adds to the backlog to remove the row in this slot.
pub spec fn Build.charges_for(self, slot: u32) -> Bool {
  @phase is :sorting | :catching_up | :switching and @log.record_for(slot) is none
}

pub spec fn Build.charge_for(self, slots: [u32]) -> Int { slots.count(slot => @charges_for(slot)) }

// Slowed writers need two credits for each item that they add, and earn one for each that the
// builder takes. Here, in `has_charged` and in `work_left`, the 2 is written out, so that a change
// to pace.stet's `cost_of_write` can't change the rule.
pub spec fn Build.has_room_to_remove(self, slots: [u32]) -> Bool {
  not (@phase == :switching and @charge_for(slots) > 0)
    and not (@pace.credit is some(unspent) and unspent < 2 * @charge_for(slots))
}

// Whether the earlier build has been paid any two credits that one removal costs, and that has made
// no other dearer.
pub spec fn Build.has_charged(self, earlier: Build<Row, K>, slot: u32) -> Bool {
  @phase == earlier.phase
    and (every other: u32 { earlier.charges_for(other) or not @charges_for(other) })
    and match earlier.pace.credit {
      some(had) => @pace.credit is some(left) and left == had - 2 * Int(earlier.charges_for(slot))
      none => @pace.credit is none
    }
}

pub proof fn Build.has_room_for_rest(self, earlier: Build<Row, K>, slots: [u32]) {
  require slots.size > 0, earlier.has_room_to_remove(slots), @has_charged(earlier, slots[0])
  claim @has_room_to_remove(slots[1..])
}

// Whether the write that puts `row` under `id`, or removes the row that's there, has to wait.
pub fn Build.holds_back(self, rows: Rows<Row>, id: RowId, row: read Row?) -> Bool {
  @is_holding_writers() and @adds_to_backlog(rows, id, row)
}

// Call this just before each write is made.
pub fn Build.note_write(edit self, rows: Rows<Row>, id: RowId, row: read Row?) {
  require not @holds_back(rows, id, row)

  // Only a write behind the scan is logged, and none is once the switch has begun.
  claim if @phase is :queued | :switching | :listing_duplicates
      or (@phase == :scanning and id.slot >= @slots_scanned) {
    identical(@log, old @log)
  }

  // A write behind the scan is never missed, if it adds or removes a row or changes its key.
  claim if @phase is :sorting | :catching_up | :switching
      or (@phase == :scanning and id.slot < @slots_scanned) {
    @log.has(id.slot)
      or (rows.get(id) is some(before)
        and row is some(after)
        and @key_of.call(before) == @key_of.call(after))
  }

  // The write doesn't make the table forget which key the builder has, for this row or another.
  claim if identical(rows.get(id), rows.row_at(id.slot)) {
    @key_given(id.slot, row) == (old self).key_given_in(rows, id.slot)
  }

  claim every slot: u32 {
    slot == id.slot or @key_given_in(rows, slot) == (old self).key_given_in(rows, slot)
  }

  // It makes no room for other writes, and a removal takes only the room that it waited for.
  claim @holds_all_held_by(old self)
  claim if row is none and id.slot < rows.slot_count { @has_charged(old self, id.slot) }

  // Slowed writers can't put the switch off.
  claim if @phase == :catching_up { @work_left() == (old self).work_left() }

  if @pace.credit is not none and @adds_to_backlog(rows, id, row) { @pace.spend() }
  if @needs_record(rows, id, row) {
    @log.append(Record { slot: id.slot, stale: rows.get(id).map(before => @key_of.call(before)) })
  }
}

fn scan_step(slot_count: Size, batch_size: BatchSize) -> Size {
  max(batch_size, min(slot_count / scan_steps, longest_scan_step))
}

fn Build.take_batch(edit self, rows: Rows<Row>) -> List<Change<K>> {
  claim result.size <= @log.batch_size and @log.size == old @log.size - result.size
  claim result.size > 0 or @log.size == 0
  claim has_distinct_changes(result)
  claim every change in result {
    (old @log).record_for(change.slot) is some(record)
      and change.stale == record.stale
      and change.fresh == @key_in(rows.row_at(change.slot))
  }

  claim every slot: u32 {
    identical(
      @log.record_for(slot),
      if any change in result { change.slot == slot } { none } else { (old @log).record_for(slot) },
    )
  }

  records = @log.take_batch()
  for record in records { rows.prefetch(record.slot) }
  var changes = List<Change<K>>()
  for record in take records {
    fresh = rows.in_slot(record.slot).map(row => @key_of.call(row))
    changes.push(Change { slot: record.slot, stale: take record.stale, fresh })
  }

  changes
}

// The builder has dropped its last loan before it asks for another.
fn Build.borrow(edit self, edit rows: Rows<Row>, start: Size, end: Size) -> Loan<Row> {
  _ = rows.take_back(edit @lent)
  (loan, receipt) = rows.lend(start, end)
  @lent = receipt
  loan
}

// The backlog is the slots that are left to scan, and after that the log.
fn Build.adds_to_backlog(self, rows: Rows<Row>, id: RowId, row: read Row?) -> Bool {
  if @phase == :scanning { id.slot == rows.slot_count } else { @needs_record(rows, id, row) }
}

fn Build.has_passed(self, slot: u32) -> Bool {
  match @phase {
    :queued | :listing_duplicates => false
    :scanning => slot < @slots_scanned
    :sorting | :catching_up | :switching => true
  }
}

fn Build.needs_record(self, rows: Rows<Row>, id: RowId, row: read Row?) -> Bool {
  if not @has_passed(id.slot) or @log.has(id.slot) { return false }
  before = rows.get(id) else return true
  after = row else return true
  @key_of.call(before) != @key_of.call(after)
}

// Once writers are slowed, what's in the log and all that they've earned. It's counted in credits,
// and a change costs two.
spec fn Build.work_left(self) -> Int? { 2 * @log.size + try @pace.credit }
