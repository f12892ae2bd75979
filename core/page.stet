// A run of the table's slots.

pub const page_size = 4096

// Both cases begin with the slot's generation. An empty slot also names the one that was emptied
// before it, so that the table needs no list of them.
pub type Slot<Row: Owned> = live(u32, Row) | vacant(u32, u32?)

pub fn Slot.generation(self) -> u32 {
  match self {
    :live(generation, _) | :vacant(generation, _) => generation
  }
}

pub fn Slot.into_row(take self) -> Row? {
  :live(_, row) = take self else return none
  row
}

pub type Page<Row: Owned + Copy> { slots: List<Slot<Row>> }

// The first page grows as it fills, so that a small table is small.
pub fn Page.new(is_first: Bool) -> Page<Row> {
  var slots = List<Slot<Row>>()
  if not is_first { slots.reserve_exact(page_size) }
  Page { slots }
}

pub inline fn Page.at(self, at: Int) -> read Slot<Row> { @slots[at] }

pub fn Page.push(edit self, take slot: Slot<Row>) { @slots.push(slot) }

// Returns what was there.
pub fn Page.replace(edit self, at: Int, take slot: Slot<Row>) -> Slot<Row> {
  replace(edit @slots[at], slot)
}
