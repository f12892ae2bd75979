// The table's rows. Each lives in a numbered slot and never moves, so a single number can say how
// far a scan has come.

import ./page { Page, Slot, page_size }

// How far ahead to prefetch rows.
pub const rows_ahead = 16

// A slot's generation goes up when its row is removed, so an old id never finds a newer row.
pub data RowId { slot: u32, generation: u32 }

RowId is Ordered

RowId is Shown {
  fn text(self) -> Text { "{@slot}.{@generation}" }
}

// Slots are kept in pages, so that no insert has to wait while a long list is moved.
pub type Rows<Row: Owned + Copy> {
  pages: List<Page<Row>> = [],
  last_vacated: u32? = none,

  // This counts the empty slots too.
  pub readonly slot_count: Size = 0,
  pub readonly size: Size = 0,
}
  claim @pages.size == @slot_count.ceil_div(page_size)
  claim every number, page in @pages {
    page.size() == min(page_size, @slot_count - number * page_size)
  }

// What's in a slot, or none if the table has no such slot yet.
pub spec fn Rows.contents(self, slot: u32) -> Slot<Row>? {
  if slot < @slot_count { @pages[slot / page_size].slot(slot % page_size) } else { none }
}

pub spec fn Rows.row_at(self, slot: u32) -> Row? { row_of(@contents(slot)) }

spec fn row_of<Row: Owned + Copy>(contents: Slot<Row>?) -> Row? {
  if contents is some(:live(_, row)) { row } else { none }
}

// How many changes are waiting for lent pages to be taken back.
pub spec fn Rows.waiting(self) -> Int { @pages.sum(page => page.waiting()) }

pub spec fn Rows.has(self, id: RowId) -> Bool {
  @contents(id.slot) is some(:live(generation, _)) and generation == id.generation
}

// Whether the two have the same rows under the same ids, whichever pages are lent.
pub spec fn Rows.reads_as(self, other: Rows<Row>) -> Bool {
  @slot_count == other.slot_count
    and @size == other.size
    and every slot: u32 { identical(@contents(slot), other.contents(slot)) }
}

pub spec fn Rows.differs_only_in(self, changed: u32, other: Rows<Row>) -> Bool {
  every slot: u32 {
    slot == changed or identical(@contents(slot), other.contents(slot))
  }
}

pub fn Rows.new() -> Rows<Row> {
  claim result.slot_count == 0 and result.size == 0

  Rows {}
}

pub fn Rows.get(self, id: RowId) -> read Row? {
  claim identical(result, if @has(id) { @row_at(id.slot) } else { none })

  if id.slot >= @slot_count { return none }
  :live(generation, row) = @slot(id.slot) else return none
  if generation == id.generation { row } else { none }
}

pub fn Rows.in_slot(self, slot: u32) -> read Row? {
  require slot < @slot_count
  claim identical(result, @row_at(slot))

  :live(_, row) = @slot(slot) else return none
  row
}

pub inline fn Rows.prefetch(self, slot: u32) { @pages[slot / page_size].prefetch(slot % page_size) }

// Returns the id of the row that's in this slot, or of the next one to go there.
pub fn Rows.id_at(self, slot: u32) -> RowId {
  require slot < @slot_count
  claim result.slot == slot and @has(result) == (@row_at(slot) is not none)

  RowId { slot, generation: @slot(slot).generation() }
}

// Returns the id that `insert` would give a row, or none if all 2^32 slots are used up.
pub fn Rows.next_id(self) -> RowId? {
  if @last_vacated is some(slot) { return @id_at(slot) }
  RowId { slot: try u32.of(@slot_count), generation: 0 }
}

pub fn Rows.insert(edit self, take row: Row) {
  claim (old self).next_id() is some(id)
    and (old self).row_at(id.slot) is none
    and @has(id)
    and identical(@row_at(id.slot), some(row))
    and @differs_only_in(id.slot, old self)
    and @slot_count == max(old @slot_count, id.slot + 1)
  claim @size == old @size + 1

  id = @next_id() else panic("the caller has seen that there's room")
  if id.slot == @slot_count {
    if id.slot % page_size == 0 { @pages.push(Page.new(is_first: id.slot == 0)) }
    @pages[id.slot / page_size].push(:live(0, row))
    @slot_count += 1
  } else {
    :vacant(_, earlier) =
      @replace(id.slot, :live(id.generation, row)) else panic("only empty slots are chained")
    @last_vacated = earlier
  }

  @size += 1
}

// Returns the row that was there.
pub fn Rows.update(edit self, id: RowId, take row: Row) -> Row? {
  require @get(id) is not none
  claim identical(result, (old self).row_at(id.slot))
  claim @has(id) and identical(@row_at(id.slot), some(row)) and @differs_only_in(id.slot, old self)
  claim @slot_count == old @slot_count and @size == old @size

  @replace(id.slot, :live(id.generation, row)).into_row()
}

pub fn Rows.remove(edit self, id: RowId) -> Row? {
  require @get(id) is not none
  claim identical(result, (old self).row_at(id.slot))
  claim @row_at(id.slot) is none and @differs_only_in(id.slot, old self)
  claim @slot_count == old @slot_count and @size == old @size - 1

  // A slot that has run out of generations stays empty, since starting over would revive old ids.
  var emptied = Slot<Row>.vacant(id.generation, none)
  if id.generation < u32.max_value() {
    emptied = :vacant(id.generation + 1, @last_vacated)
    @last_vacated = id.slot
  }

  @size -= 1
  @replace(id.slot, emptied).into_row()
}

// The slots from `start` up to `end`, as they were when they were lent.
pub type Loan<Row: Owned + Copy> {
  pub readonly start: Size,
  pub readonly end: Size,
  pages: List<Page<Row>>,
}

pub spec fn Loan.contents(self, slot: u32) -> Slot<Row>? {
  if not @start <= slot < @end { return none }
  (try @pages.get(slot / page_size - @start / page_size)).slot(slot % page_size)
}

pub spec fn Loan.row_at(self, slot: u32) -> Row? { row_of(@contents(slot)) }

pub spec fn Loan.has(self, id: RowId) -> Bool {
  @contents(id.slot) is some(:live(generation, _)) and generation == id.generation
}

// Whether the loan has its slots just as they are in `rows`.
pub spec fn Loan.is_from(self, rows: Rows<Row>) -> Bool {
  every slot: u32 {
    if @start <= slot < @end { identical(@contents(slot), rows.contents(slot)) }
  }
}

// The pages that a loan has, which the table has to take back once it's dropped.
pub type Receipt { first_page: Size = 0, end_page: Size = 0 }
  claim @first_page <= @end_page

pub fn Receipt.empty() -> Receipt { Receipt {} }

// This copies no rows, apart from any that have changed on a page that's already lent.
pub fn Rows.lend(edit self, start: Size, end: Size) -> (Loan<Row>, Receipt) {
  require start <= end <= @slot_count
  claim @reads_as(old self)
  claim result.0.start == start and result.0.end == end and result.0.is_from(old self)

  receipt = Receipt { first_page: start / page_size, end_page: end.ceil_div(page_size) }
  var pages = List<Page<Row>>()
  for number in receipt.first_page..receipt.end_page {
    invariant pages.size == number - receipt.first_page

    pages.push(@pages[number].lend())
  }

  (Loan { start, end, pages }, receipt)
}

// Takes pages back until it has stored at least `enough` changes. Returns true if all are back.
pub fn Rows.take_back(edit self, edit receipt: Receipt, enough: Int = Int.max_value()) -> Bool {
  claim @reads_as(old self)
  claim if enough > 0 { (old self).waiting() - @waiting() < enough + page_size }
  claim result or (old self).waiting() - @waiting() >= enough

  var stored = 0
  while receipt.first_page < receipt.end_page and stored < enough {
    invariant stored == (old self).waiting() - @pages.sum(page => page.waiting())

    stored += @pages[receipt.first_page].take_back()
    receipt.first_page += 1
  }

  receipt.first_page == receipt.end_page
}

// The slot must have had a row.
pub fn Loan.row_in(self, slot: u32) -> (RowId, read Row) {
  require @start <= slot < @end
  claim result.0.slot == slot and @has(result.0) and identical(@row_at(slot), some(result.1))

  :live(generation, row) = @pages[slot / page_size - @start / page_size].at(slot % page_size)
    else panic("the slot had a row")
  (RowId { slot, generation }, row)
}

// Visits the slots from `start` up to `end`, in order, each with its row if it has one.
pub inline fn Loan.each_slot(self, start: Int, end: Int, visit: fn(Int, read Row?)) {
  require @start <= start <= end <= @end

  (pages, first) = (@pages[..], @start / page_size)
  for slot in start..end {
    page = pages[slot / page_size - first]
    page.prefetch(slot % page_size + 2 * rows_ahead)
    visit(slot, if page.at(slot % page_size) is :live(_, row) { row } else { none })
  }
}

inline fn Rows.slot(self, slot: u32) -> read Slot<Row> {
  claim identical(@contents(slot), some(result))

  @pages[slot / page_size].at(slot % page_size)
}

fn Rows.replace(edit self, slot: u32, take contents: Slot<Row>) -> Slot<Row> {
  claim identical((old self).contents(slot), some(result))
    and identical(@contents(slot), some(contents))
  claim @differs_only_in(slot, old self)

  @pages[slot / page_size].replace(slot % page_size, contents)
}
