// A run of the table's slots, which a builder can borrow and read without the table's lock.

pub const page_size = 4096

// Both cases begin with the slot's generation. An empty slot also names the one that was emptied
// before it, so that the table needs no list of them.
pub type Slot<Row: Owned> = live(u32, Row) | vacant(u32, u32?)

pub fn Slot.generation(self) -> u32 {
  match self {
    :live(generation, _) | :vacant(generation, _) => generation
  }
}

pub fn Slot.into_row(take self) -> Row? {
  :live(_, row) = take self else return none
  row
}

// A borrower shares `slots`, so a write to them would have to copy the whole page. Until every loan
// is back, writes go in `changes` instead.
pub type Page<Row: Owned + Copy> {
  slots: Frozen<List<Slot<Row>>>,
  changes: Box<Map<Int, Slot<Row>>>? = none,
  loans: Size = 0,
}

// The first page grows as it fills, so that a small table is small.
pub fn Page.new(is_first: Bool) -> Page<Row> {
  var slots = List<Slot<Row>>()
  if not is_first { slots.reserve_exact(page_size) }
  Page { slots: Frozen.of(slots) }
}

pub inline fn Page.at(self, at: Int) -> read Slot<Row> {
  if @changes is some(changes) and changes.get(at) is some(changed) { return changed }
  @slots[at]
}

pub inline fn Page.prefetch(self, at: Int) { @slots.prefetch(at) }

// Adds a slot. `at` must be how many there are so far.
pub inline fn Page.push(edit self, at: Int, take contents: Slot<Row>) {
  if @loans > 0 {
    _ = @replace(at, contents)
    return
  }

  var slot: Slot<Row>? = contents
  @slots.edit_value(slots => slots.push(slot.take() else panic("this runs once")))
}

// Returns what was there.
pub inline fn Page.replace(edit self, at: Int, take contents: Slot<Row>) -> Slot<Row> {
  var slot = contents
  if @loans == 0 {
    @slots.edit_value(slots => swap(edit slots[at], edit slot))
  } else {
    @swap_while_lent(at, edit slot)
  }

  slot
}

// Returns the page as it is now. Later writes don't change what it returns.
pub fn Page.lend(edit self) -> Page<Row> {
  @loans += 1
  copy self
}

// Call this once a loan has been dropped. Returns how many waiting changes that let it store.
pub fn Page.take_back(edit self) -> Size {
  @loans -= 1
  if @loans > 0 { return 0 }
  var changes = @changes.take() else return 0

  // A Map keeps its order, so slots are added in turn.
  @slots.edit_value(slots => {
    for at, edit slot in changes.value {
      if at == slots.size { slots.push(:vacant(0, none)) }
      swap(edit slots[at], edit slot)
    }
  })

  changes.size
}

fn Page.swap_while_lent(edit self, at: Int, edit slot: Slot<Row>) {
  if @changes is none { @changes = Box.of(Map<Int, Slot<Row>>()) }
  edit changes = @changes else panic("it was just made")
  swap(
    edit changes.get_or_insert_by(at, () => copy @slots.get(at) else :vacant(0, none)),
    edit slot,
  )
}
