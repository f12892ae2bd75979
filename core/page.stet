// A run of the table's slots, which a builder can borrow and read without the table's lock.

pub const page_size = 4096

// Both cases begin with the slot's generation. An empty slot also names the one that was emptied
// before it, so that the table needs no list of them.
pub type Slot<Row: Owned> = live(u32, Row) | vacant(u32, u32?)

pub fn Slot.generation(self) -> u32 {
  match self {
    :live(generation, _) | :vacant(generation, _) => generation
  }
}

pub fn Slot.into_row(take self) -> Row? {
  :live(_, row) = take self else return none
  row
}

pub type Page<Row: Owned + Copy> = kept(List<Slot<Row>>) | lent(Box<Lent<Row>>)

// A borrower shares `slots`, so a write to them would have to copy the whole page. Until every loan
// is back, writes go in `changes` instead.
type Lent<Row: Owned + Copy> {
  slots: Frozen<List<Slot<Row>>>,
  changes: Map<Int, Slot<Row>> = Map(),
  loans: Size = 0,
}

// The first page grows as it fills, so that a small table is small.
pub fn Page.new(is_first: Bool) -> Page<Row> {
  var slots = List<Slot<Row>>()
  if not is_first { slots.reserve_exact(page_size) }
  :kept(slots)
}

pub inline fn Page.at(self, at: Int) -> read Slot<Row> {
  match self {
    :kept(slots) => slots[at]
    :lent(lent) => {
      if not lent.changes.is_empty() and lent.changes.get(at) is some(changed) { return changed }
      lent.slots[at]
    }
  }
}

pub inline fn Page.prefetch(self, at: Int) {
  match self {
    :kept(slots) => slots.prefetch(at)
    :lent(lent) => lent.slots.prefetch(at)
  }
}

// Adds a slot. `at` must be how many there are so far.
pub inline fn Page.push(edit self, at: Int, take slot: Slot<Row>) {
  match edit self {
    :kept(slots) => slots.push(slot)
    :lent(lent) => lent.changes[at] = slot
  }
}

// Returns what was there.
pub inline fn Page.replace(edit self, at: Int, take slot: Slot<Row>) -> Slot<Row> {
  match edit self {
    :kept(slots) => replace(edit slots[at], slot)
    :lent(lent) => lent.replace(at, slot)
  }
}

// Returns the page as it is now. Later writes don't change what it returns.
pub fn Page.lend(edit self) -> Page<Row> {
  if edit self is :kept(slots) {
    self = :lent(Box.of(Lent { slots: Frozen.of(slots.take()) }))
  }

  if edit self is :lent(lent) { lent.loans += 1 }
  copy self
}

// Call this once a loan has been dropped. Returns how many waiting changes that let it store.
pub fn Page.take_back(edit self) -> Size {
  :lent(lent) = edit self else panic("the page is lent")
  lent.loans -= 1
  if lent.loans > 0 { return 0 }
  var slots = replace(edit lent.slots, Frozen.of([])).into_owned()

  // A Map keeps its order, so slots are added in turn.
  for at, edit slot in lent.changes {
    if at == slots.size { slots.push(:vacant(0, none)) }
    swap(edit slots[at], edit slot)
  }

  count = lent.changes.size
  self = :kept(slots)
  count
}

fn Lent.replace(edit self, at: Int, take slot: Slot<Row>) -> Slot<Row> {
  replace(edit @changes.get_or_insert_by(at, () => copy @slots[at]), slot)
}
